// The grown-up's guide. It sets a challenge, asks a question, and answers it once that's been seen.
import icons { Icon }
import widgets/tabs
import ../lessons { lesson }
import ../logbook
import ../rules/discovery { Discovery, hover_seconds }

pub view Guide() {
  <section class="panel guide light" aria-label="Things to try">
    <header>
      <p class="eyebrow">"Things to try"</p>
      <p id="found-count">"{logbook.count} of {Discovery.all.size} discovered"</p>
    </header>
    <tabs.Tabs
      id="lessons"
      aria-label="Things to try"
      items={Discovery.all}
      selected={logbook.open}
      on.select={logbook.turn_to(value)}
    >
      view label(discovery) { <Bead discovery={discovery}/> }
    </tabs.Tabs>
    <tabs.Panel id="lessons" class="lesson">
      <LessonPage key={logbook.open} discovery={logbook.open}/>
    </tabs.Panel>
  </section>
}

view Bead(discovery: Discovery) {
  live is_found = logbook.has(discovery)

  <span class="bead" class.found={@is_found} aria-hidden="true">
    if @is_found { <Icon name={icons.check}/> } else { "{Int(discovery) + 1}" }
  </span>
  <span class="sr-only">
    {lesson(discovery).title} if @is_found { ", discovered" }
  </span>
}

view LessonPage(discovery: Discovery) {
  live page = lesson(discovery)
  live is_found = logbook.has(discovery)

  <h2>{@page.title}</h2>
  <p>{@page.challenge}</p>
  <p class="question">{@page.question}</p>
  <div role="status">
    if @is_found {
      <p id="answer">{@page.answer}</p>
    } else {
      <p class="hint">"Have a guess, then try it to see the answer."</p>
    }
  </div>
  if discovery == :hovering and not @is_found {
    <p id="hover-clock">"{logbook.seconds_adrift} of {hover_seconds} seconds"</p>
  }
  if @is_found and logbook.next is some(next) {
    <button class="next" on.click={logbook.turn_to(next)}>
      "Next: {lesson(next).title}" <Icon name={icons.arrow_right}/>
    </button>
  }
}
