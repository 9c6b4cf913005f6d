// The card for one diver, who's chosen by its tabs.
import widgets/tabs
import ../play
import ../rules/diver { Name }
import ../words
import ./closeup { Closeup }
import ./handling { Handling }

pub view Inspector() {
  live team = play.bottle.team_of(play.chosen)
  live water = play.bottle.water

  <section class="panel inspector tint-{play.chosen.name}" aria-label="The divers">
    <tabs.Tabs
      id="divers"
      aria-label="Diver"
      items={Name.all}
      selected={play.chosen}
      on.select={play.choose(value)}
    >
      view label(name) { <span class="name tint-{name.name}">{name.label}</span> }
    </tabs.Tabs>
    <tabs.Panel id="divers" class="details">
      <Closeup name={play.chosen} team={@team} water={@water}/>
      <p id="verdict"><b>{words.headline(@team, @water)}</b> " {words.reason(@team, @water)}"</p>
      <Handling name={play.chosen}/>
    </tabs.Panel>
  </section>
}
