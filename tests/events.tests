import annotated { Annotated, Event, concat }
import ./model { Cell, Symbol, Tag, expect_cells, markup, tagged, text_of }

test "nested annotations render as nested events" {
  text =
    concat([tagged<Tag>("a", []), tagged<Tag>("b", [:bold]), tagged<Tag>("c", [])]).annotate(:red)
  expected: List<Event<Tag>> = [
    :open(:red),
    :text("a"),
    :open(:bold),
    :text("b"),
    :close(:bold),
    :text("c"),
    :close(:red),
  ]

  expect text.render() == expected
}

test "an empty text has no events" { expect markup(tagged<Tag>("", [:bold])) == "" }

test "an inner annotation is reopened when the one around it changes" {
  text = concat([tagged<Tag>("a", [:red, :bold]), tagged<Tag>("b", [:link, :bold])])
  expect markup(text) == "<red><bold>a</bold></red><link><bold>b</bold></link>"
}

test "from_events undoes render" (cells: List<Cell>) {
  text = text_of(cells)
  expect_cells(Annotated<Tag>.from_events(text.render()), cells)
}

test "from_events says why events don't balance" {
  expect Annotated<Tag>.from_events([:text("a"), :close(:red)]) fails :unexpected_close(1)
  expect Annotated<Tag>.from_events([
    :open(:red),
    :open(:bold),
    :close(:red),
  ]) fails :unexpected_close(2)
  expect Annotated<Tag>.from_events([:open(:red), :open(:bold), :text("a")]) fails :unclosed(2)
  expect "{annotated.Unbalanced.unclosed(1)}" == "the events end with 1 annotation open"
  expect "{annotated.Unbalanced.unexpected_close(2)}"
    == "event 2 doesn't close the innermost open annotation"
}

type Step = open(Tag) | letter | nothing | close

test "from_events accepts empty text and annotations that are empty or touch" (steps: List<Step>) {
  var events = List<Event<Tag>>(), open = List<Tag>(), cells = List<Cell>()
  for step in steps {
    match step {
      :open(tag) => {
        events.push(:open(tag))
        open.push(tag)
      }
      :letter => {
        events.push(:text("a"))
        cells.push(Cell { symbol: Symbol.a, tags: open })
      }
      :nothing => events.push(:text(""))
      :close => if open.pop() is some(tag) { events.push(:close(tag)) }
    }
  }

  for _, tag in reverse open { events.push(:close(tag)) }
  expect_cells(Annotated<Tag>.from_events(events), cells)
}
