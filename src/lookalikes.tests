// Names that a page draws alike have to count as one, or a line could be billed twice for a date.
import calls { Edit }
import server/scenarios
import ./brands
import ./days
import ./helpers { heading, signed_in }
import ./main { play }

// What can be typed or pasted around a word without changing how it reads.
table Gap       | text: Str {
  space         | " "
  two_spaces    | "  "
  tab           | "\t"
  new_line      | "\r\n"
  no_break      | "\u{a0}"
  thin          | "\u{2009}"
  with_a_hidden | " \u{200b} "
}

table Hidden  | text: Str {
  nothing     | ""
  zero_width  | "\u{200b}"
  soft_hyphen | "\u{ad}"
  direction   | "\u{200e}"
  byte_order  | "\u{feff}"
}

data Typing { before: Gap?, inside: Hidden, between: Gap, after: Gap?, in_capitals: Bool }

// Gives "Line 1" for 1, as someone might type it.
fn Typing.name(self, number: Int) -> Text {
  typed: Text =
    "{@before?.text else ""}Li{@inside.text}ne{@between.text}{number}{@after?.text else ""}"
  if @in_capitals { typed.upper_ascii() } else { typed }
}

test "a name that looks like one that's taken is refused, and any other is allowed" (
  first: Typing,
  second: Typing,
) with scenarios {
  play(() => {
    admin = signed_in("admin")
    (taken, alike, other) = (first.name(1), second.name(1), second.name(11))

    _ = admin.send(Server.days.start(heading("2027-02-26", taken)))
    (clashing, free) = (heading("2027-02-26", alike), heading("2027-02-26", other))
    expect admin.send(Server.days.start(clashing)) fails e and e.kind is :invalid
    day_id = admin.send(Server.days.start(free))
    expect admin.send(Server.days.set_heading(day_id, Edit.of(free, clashing))) fails e
      and e.kind is :invalid

    _ = admin.send(Server.brands.add(taken))
    expect admin.send(Server.brands.add(alike)) fails e and e.kind is :invalid
    brand_id = admin.send(Server.brands.add(other))
    expect admin.send(Server.brands.rename(brand_id, Edit.of(other, alike))) fails e
      and e.kind is :invalid
  })
}
