import calls { Edit }
import server/scenarios
import ./duties
import ./main { play }
import ./office { add_duty, hired, listed_duty, rename_duty, signed_in }
import ./people
import ./state { Profile, Wording }

// What typing or pasting can leave in a name without showing.
table Gap        | text: Str {
  space          | " "
  no_break_space | "\u{a0}"
  tab            | "\t"
  line_break     | "\n"
}

table Hidden       | text: Str {
  zero_width_space | "\u{200b}"
  soft_hyphen      | "\u{ad}"
  direction_mark   | "\u{200e}"
  word_joiner      | "\u{2060}"
}

data Disguise { gap: Gap, second_gap: Gap?, hidden: Hidden?, at: u8, is_capitals: Bool }

fn Disguise.of_name(self, name: Str) -> Text {
  at = Int(@at) % (name.size + 1)
  marked = "{name[..at]}{@hidden?.text else ""}{name[at..]}"
  spaced = marked.replace(" ", "{@gap.text}{@second_gap?.text else ""}")
  if @is_capitals { spaced.upper_ascii() } else { spaced }
}

test "names that read the same are one name, wherever they're entered" (disguise: Disguise)
    with scenarios {
  play(() => {
    (ida, _, bo) = (signed_in("admin"), hired("Ann Lee"), hired("Bo"))
    ann = Profile { name: disguise.of_name("Ann Lee") }
    expect ida.send(Server.people.invite(ann, "lee@example.com", :employee)) fails e
      and e.message.contains("has that name")
    expect ida.send(Server.people.rename(bo.id, Edit.of(Profile { name: "Bo" }, ann))) fails e
      and e.message.contains("has that name")

    _ = ida.send(Server.duties.add(Wording { name: "Pay out", area: "Cash desk" }))
    _ = ida.send(Server.duties.add(Wording { name: "File", area: disguise.of_name("Cash desk") }))
    file = listed_duty(ida, "File").wording
    expect file.area == "Cash desk"
    pay = Wording { ..file, name: disguise.of_name("Pay out") }
    expect ida.send(Server.duties.add(pay)) fails e and e.message.contains("already a duty")
    expect rename_duty(ida, "File", pay.name) fails e and e.message.contains("already a duty")
  })
}

test "names that read differently are different names" with scenarios {
  play(() => {
    ida = signed_in("admin")
    for name in ["Pay out", "Payout", "Pay-out", "Páy out", "Out pay"] { _ = add_duty(ida, name) }
    expect ida.send(Server.duties.list()).size == 5
  })
}
