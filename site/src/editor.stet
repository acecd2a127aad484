// The dialog in which notes are pasted and mended.
import browser
import json { Json }
import locale
import storage
import time
import extra/code_view
import widgets/dialog
import widgets/tabs
import widgets/toasts
import ./facts { Fact }
import ./guide
import ./notes { Problem }
import ./nursery { Saved }
import ./switching
import ./wording

table Tab  | label: Str {
  guide    | "How to write"
  as_read  | "As read"
  problems | "Not read"
}

pub var is_open = false

// The draft outlasts the dialog, so that closing it by accident loses nothing. `base` is what was
// saved when the draft began.
var draft = ""
var base = ""

// It outlasts the page too. Each tab edits its own, and the one that changed last is kept.
data Draft { text: Text = "", base: Text = "" }
Draft is Json

live kept = storage.slot("draft", Draft {})

var today: time.Date? = none
var help = Tab.guide

// The line that the person asked to go to, which is marked until they type.
var sought: Int? = none

live found = nursery.read(@draft, @today)

live marks = marks_on(@found.problems.map(it => it.line) + [@sought].filter_map(it => it))

fn marks_on(numbers: [Int]) -> List<code_view.Mark> {
  lines = @draft.lines()
  numbers.filter_map(line => code_view.Mark { line, start: 0, end: (try lines.get(line - 1)).size })
}

pub fn open() {
  if @draft == @base { (@draft, @base) = (@kept.value.text, @kept.value.base) }
  if @draft == @base { (@draft, @base) = (nursery.saved.text, nursery.saved.text) }
  @sought = none
  (@today, @is_open) = (locale.local_date(Clock.now()), true)
  @help = if @found.problems.is_empty() { :guide } else { :problems }
}

fn set_draft(text: Str, start: Str) {
  (@draft, @base, @sought) = (text, start, none)
  @kept.set(if text == start { Draft {} } else { Draft { text, base: start } })
}

fn restart_draft() { set_draft(nursery.saved.text, nursery.saved.text) }

pub action open_at(line: Int) {
  restart if running

  if not @is_open { open() }
  @sought = line
  await next_draw()
  lines = @draft.split('\n').list()
  Window.place_caret("notes", lines[..min(line, lines.size)].join("\n"))
  Window.focus("notes")
  scroll_notes((F64(line) - 0.5) / F64(lines.size))
}

// Placing the caret doesn't scroll to it. `share` is how far down the notes to put in the middle.
fn scroll_notes(share: F64) {
  var box = document.get_element_by_id("notes")
  while box is some(inner)
      and inner.scroll_height <= inner.client_height + 1
      and inner.tag_name != "DIALOG" {
    box = inner.parent_element
  }

  if box is some(scroller) {
    scroller.scroll_top = share * F64(scroller.scroll_height) - F64(scroller.client_height) / 2.0
  }
}

fn draw() {
  switching.save_and_show(Saved { text: @draft, saved_on: @today })
  restart_draft()
  @is_open = false
}

action forget() {
  overlap if running

  (forgotten, unfinished) = (nursery.saved, Draft { text: @draft, base: @base })
  switching.save_and_show(Saved {})
  restart_draft()
  @is_open = false
  is_undone = await toasts.show_with_button("Your notes were removed from this browser.", "Undo")

  // Notes that have been saved or typed since then aren't overwritten.
  if not is_undone or not nursery.saved.text.is_empty() { return }
  switching.save_and_show(forgotten)
  if @draft.is_empty() { set_draft(unfinished.text, unfinished.base) }
}

pub view Editor() {
  <dialog.Dialog class="editor" aria-label="Your notes" on.close={@is_open = false}>
    <hgroup>
      <h2>"Your notes"</h2>
      <p>"Rough is fine. They stay in this browser, and are never sent anywhere."</p>
    </hgroup>
    if @base != nursery.saved.text {
      <p class="alert warning">
        "The notes were changed in another tab, and drawing these would replace that change. "
        <button class="link" on.click={restart_draft()}>"Use the other tab's notes"</button>
      </p>
    }
    <div class="halves">
      <code_view.CodeField
        id="notes"
        aria-label="Notes"
        placeholder="Paste your notes here"
        autofocus
        marks={@marks}
        value={edit @draft}
        on.input={set_draft(@draft, @base)}
      />
      <div class="help"><Help/></div>
    </div>
    <footer>
      <Summary/>
      <Buttons/>
    </footer>
  </dialog.Dialog>
}

view Help() {
  <tabs.Tabs id="help" aria-label="Help" items={Tab.all} selected={@help} on.select={@help = value}>
    view label(tab) {
      if tab == :problems { "{tab.label} ({@found.problems.size})" } else { {tab.label} }
    }
  </tabs.Tabs>
  <tabs.Panel id="help" class="help-panel">
    match @help {
      :guide => <guide.Guide/>
      :as_read => <AsRead facts={@found.facts}/>
      :problems => <Problems problems={@found.problems}/>
    }
  </tabs.Panel>
}

view AsRead(facts: [Fact]) {
  if facts.is_empty() {
    <p class="muted">"Each entry will be listed here, as it was understood."</p>
  }
  <ul class="lines" id="as-read">
    for i, fact in facts key i row_height 30 {
      <li>
        <LineLink line={fact.line}/>
        <span>
          <strong class="lane-{fact.baby}">{@found.name_of(fact.baby)}</strong>
          " {wording.event(fact.event)}"
        </span>
      </li>
    }
  </ul>
}

view Problems(problems: [Problem]) {
  if problems.is_empty() { <p class="muted">"No line has been left out."</p> }
  <ul class="lines" id="problems">
    for problem in problems row_height 52 {
      <li>
        <LineLink line={problem.line}/>
        <span><code>{problem.text}</code>" " <small>{problem.why.explanation()}</small></span>
      </li>
    }
  </ul>
}

view LineLink(line: Int) {
  <button class="link" aria-label="Go to line {line}" on.click={open_at(line)}>"{line}"</button>
}

view Summary() {
  <p id="summary" role="status">
    if not @found.facts.is_empty() {
      "{@found.facts.size.with_noun("entry", "entries")} for {locale.list([0, 1, 2].map(it => @found.name_of(it)))}. "
    } else if not @draft.is_blank() {
      "No sleeps or feeds were found yet. "
    }
    if not @found.problems.is_empty() {
      <button class="link warning" on.click={@help = :problems}>
        "{@found.problems.size.with_noun("line", "lines")} couldn't be read."
      </button>
    }
  </p>
}

view Buttons() {
  <div class="row">
    if @draft.is_blank() {
      <button class="ghost" on.click={@draft = guide.example}>"Try an example"</button>
    }
    if not nursery.saved.text.is_empty() {
      if @draft != @base {
        <button class="ghost" on.click={restart_draft()}>"Discard changes"</button>
      }
      <button class="ghost" on.click={forget()}>"Forget my notes"</button>
    }
    <button on.click={@is_open = false}>"Close"</button>
    <button
      class="primary"
      disabled={@found.facts.all(fact => fact.event is :still_asleep(_))}
      on.click={draw()}
    >
      "Draw the chart"
    </button>
  </div>
}
