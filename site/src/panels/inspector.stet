// The card for one diver, who's chosen by its tabs.
import widgets/tabs
import ../rules/diver { Name }
import ../toy
import ../words
import ./closeup { Closeup }
import ./handling { HandlingControls }

pub view Inspector() {
  live team = toy.bottle.team_of(toy.chosen)
  live water = toy.bottle.water

  <section class="panel inspector tint-{toy.chosen.name}" aria-label="The divers">
    <tabs.Tabs
      id="divers"
      aria-label="Diver"
      items={Name.all}
      selected={toy.chosen}
      on.select={toy.choose(value)}
    >
      view label(name) { <span class="name tint-{name.name}">{name.label}</span> }
    </tabs.Tabs>
    <tabs.Panel id="divers" class="details">
      <Closeup name={toy.chosen} team={@team} water={@water}/>
      <p id="verdict"><b>{words.headline(@team, @water)}</b> " {words.reason(@team, @water)}"</p>
      <HandlingControls name={toy.chosen}/>
    </tabs.Panel>
  </section>
}
