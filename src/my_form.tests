import tasks
import test_tabs { BrowserTab, css }
import server/scenarios { anonymous, becomes_true, kill, move_clock, start, wait }
import ./duties
import ./main { play }
import ./office {
  Worker, add_duty, hand, hired, rename_duty, retire, reword, sign_in_by_form, sign_out, signed_in,
  standard_office,
}
import ./people
import ./forms

fn form_of(person: Worker) -> MyForm { person.client.send(Server.my_form.get()) }

fn stranger() -> Worker { Worker { client: anonymous(), id: "made up" } }

test "a form is saved for its sender alone, and lasts through a restart" with scenarios {
  play(() => {
    (ida, ann, bo) = (signed_in("admin"), hired("ann"), hired("bo"))
    (prepare, _) = (add_duty(ida, "Prepare"), add_duty(ida, "Approve"))
    _ = ann.client.send(ann.sending(Answers {
      duties: [prepare, prepare, "made up"],
      stand_in: bo.id,
    }))

    kill()
    start([])
    expect form_of(ann).answers == Answers { duties: [prepare], stand_in: bo.id }
    expect form_of(ann).status is :up_to_date
    expect form_of(bo).answers == Answers {} and form_of(bo).status is :not_sent
  })
}

test "a stand-in has to be someone else who is still in the office" with scenarios {
  play(() => {
    (ida, ann, bo) = (signed_in("admin"), hired("ann"), hired("bo"))
    expect ann.answers([], stand_in: ann) fails e
      and e.message == "You can't stand in for yourself."
    ann.answers([], stand_in: bo)
    ida.send(Server.people.set_disabled(bo.id, true))
    expect form_of(ann).status is :stand_in_left and form_of(ann).answers.stand_in is none
    expect ann.client.send(Server.my_form.colleagues()).map(it => it.profile.name)
      == ["Lead auditor"]
    for person in [bo, stranger()] {
      expect ann.answers([], stand_in: person) fails e
        and e.message.contains("no longer in the office")
    }
  })
}

test "a new or reworded duty puts a form out of date, and can't be vouched for unseen"
    with scenarios {
  play(() => {
    (ida, ann) = (signed_in("admin"), hired("ann"))
    prepare = add_duty(ida, "Prepare")
    ann.answers(["Prepare"])
    from_old_screen = ann.sending(Answers { duties: [prepare] })
    _ = add_duty(ida, "Approve")
    expect ann.client.send(from_old_screen) fails e and e.message.contains("has just changed")
    expect form_of(ann).status is :out_of_date
    expect form_of(ann).questions.map(it => it.is_new) == [false, true]

    ann.answers(["Prepare"])
    _ = reword(ida, "Prepare", it => Wording { ..it, area: "Desk" })
    expect form_of(ann).status is :up_to_date
    rename_duty(ida, "Prepare", "Pay")
    expect form_of(ann).questions.map(it => it.is_new) == [true, false]
  })
}

test "a retired duty leaves the form, and is asked about again once it's restored" with scenarios {
  play(() => {
    (ida, ann) = (signed_in("admin"), hired("ann"))
    file = add_duty(ida, "File")
    ann.answers(["File"])
    retire(ida, "File")
    expect form_of(ann).questions.is_empty() and form_of(ann).answers.duties.is_empty()
    expect form_of(ann).status is :up_to_date
    ida.send(Server.duties.restore(file))
    expect form_of(ann).status is :out_of_date and form_of(ann).answers.duties == [file]
  })
}

test "of three devices that send different answers at once, only one is saved" with scenarios {
  play(() => {
    (ida, ann) = (signed_in("admin"), hired("ann"))
    ids = ["Prepare", "Approve", "File"].map(name => add_duty(ida, name))
    sends = ids.map(id => ann.sending(Answers { duties: [id] }))
    simulate(only: [], () => {
      statuses = tasks.map_index(3, i => ann.client.post_call(sends[i]).status())
      expect statuses.count(it => it == 200) == 1
      expect form_of(ann).answers.duties == [ids[statuses.find(200) else never]]
    })
  })
}

test "one employee can't fill the server with forms, and can send again the next day"
    with scenarios {
  play(() => {
    (ann, bo) = (hired("ann"), hired("bo"))
    call = ann.sending(Answers {})
    statuses = List.filled_by(100, _ => ann.client.post_call(call).status())
    expect statuses.count(it => it == 200) == 50
    bo.answers([])
    move_clock(24h - 1m)
    expect ann.client.send(call) fails e and e.message.contains("50 times in 24 hours")
    move_clock(1m)
    for _ in 0..50 { _ = ann.client.send(call) }
  })
}

// ## Handing duties to others

test "a duty can't be handed to its owner, to a leaver or to two people" with scenarios {
  play(() => {
    (ida, ann, bo, cy, di) =
      (signed_in("admin"), hired("ann"), hired("bo"), hired("cy"), hired("di"))
    assess = add_duty(ida, "Assess tax")
    ida.send(Server.people.set_disabled(di.id, true))
    ann.answers(["Assess tax"], bo, [("Assess tax", cy)])
    saved = ida.send(Server.forms.history(ann.id))
    expect ann.answers(["Assess tax"], bo, [("Assess tax", ann)]) fails e
      and e.message == "You can't stand in for yourself."
    for person in [di, stranger()] {
      expect ann.answers(["Assess tax"], bo, [("Assess tax", person)]) fails e
        and e.message.contains("no longer in the office")
    }

    expect ann.answers(["Assess tax"], bo, [("Assess tax", none), ("Assess tax", cy)]) fails e
      and e.message == "A duty can go to only one stand-in."
    expect ida.send(Server.forms.history(ann.id)) == saved
    expect form_of(ann).answers.handed == [hand(assess, cy.id)]
  })
}

test "sending a form with a duty unticked drops its choice, whoever that was" with scenarios {
  play(() => {
    (ida, ann, bo, cy) = (signed_in("admin"), hired("ann"), hired("bo"), hired("cy"))
    (assess, file) = (add_duty(ida, "Assess tax"), add_duty(ida, "File"))
    ann.answers(["Assess tax", "File"], bo, [("File", none), ("Assess tax", cy)])
    expect form_of(ann).answers.handed == [hand(assess, cy.id), hand(file, none)]
    handed = [hand(assess, each(cy.id, ann.id)), hand(file, none), hand("made up", cy.id)]
    _ = ann.client.send(ann.sending(Answers { duties: [file], stand_in: bo.id, handed }))
    expect form_of(ann).answers.handed == [hand(file, none)]
    _ = ann.client.send(ann.sending(Answers { ..form_of(ann).answers, duties: [assess, file] }))
    expect form_of(ann).answers.handed == [hand(file, none)]
  })
}

test "a duty whose stand-in has left goes to nobody, which stops mattering once it's retired"
    with scenarios {
  play(() => {
    (ida, ann, bo, cy) = (signed_in("admin"), hired("ann"), hired("bo"), hired("cy"))
    file = add_duty(ida, "File")
    ann.answers(["File"], bo, [("File", cy)])
    ida.send(Server.people.set_disabled(cy.id, true))
    expect form_of(ann).status is :stand_in_left
    expect form_of(ann).answers
      == Answers { duties: [file], stand_in: bo.id, handed: [hand(file, none)] }
    retire(ida, "File")
    expect form_of(ann).status is :up_to_date
      and form_of(ann).answers == Answers { stand_in: bo.id }
  })
}

// ## Through the page

test "an employee ticks their duties, names a stand-in, and later clears it"
    with scenarios, test_tabs {
  play(() => {
    (ida, ann, bo) = (signed_in("admin"), hired("ann"), hired("bo"))
    tab = ann.client.open_tab("/")
    expect tab.has_text(css("main"), "There's nothing to answer yet.")
    ids = ["Prepare", "Approve", "File"].map(name => add_duty(ida, name))
    tab.reload()
    for name in ["File", "Prepare"] { tab.click(name) }
    tab.type("Main stand-in", "nobody real")
    tab.click("Send my form")
    expect tab.is_visible("Choose a colleague from the list, or leave this blank.")
    tab.type("Main stand-in", "bo")
    tab.type("Note", "I also post letters.")
    tab.click("Send my form")
    expect tab.is_visible("You sent this on Mar 1, 2027. If your work changes, send it again.")
    expect form_of(ann).answers
      == Answers { duties: [ids[0], ids[2]], stand_in: bo.id, note: "I also post letters." }

    tab.reload()
    expect tab.is_checked("File")
      and not tab.is_checked("Approve")
      and tab.value("Main stand-in") == "bo"
    expect tab.is_visible("2 duties ticked")
    tab.type("Main stand-in", "")
    tab.click("Send my form")
    expect form_of(ann).answers.stand_in is none
  })
}

test "a duty that's added while a form is open is pointed out before it's sent"
    with scenarios, test_tabs {
  play(() => {
    (ida, ann) = (signed_in("admin"), hired("ann"))
    prepare = add_duty(ida, "Prepare")
    ann.answers([])
    tab = ann.client.open_tab("/my-form")
    tab.click("Prepare")
    _ = add_duty(ida, "Approve")
    expect becomes_true(5s, () => tab.is_visible("Approve New or reworded"))
    wait(1s)
    tab.click("Send my form")
    expect form_of(ann).status is :out_of_date and tab.has_text(css("body"), "has changed since")
    tab.click("Send my form")
    expect form_of(ann).status is :up_to_date and form_of(ann).answers.duties == [prepare]
  })
}

test "someone with no duties can say so" with scenarios, test_tabs {
  play(() => {
    ann = hired("ann")
    _ = add_duty(signed_in("admin"), "Prepare")
    ann.client.open_tab("/my-form").click("Send my form")
    expect form_of(ann).status is :up_to_date
  })
}

const split_cover = "Hand some duties to someone else"

test "an employee hands duties to a colleague and to nobody, and takes a choice back"
    with scenarios, test_tabs {
  play(() => {
    (ida, ann, bo, cy) = (signed_in("admin"), hired("ann"), hired("bo"), hired("cy"))
    ids = ["Prepare", "Approve", "File", "Stamp"].map(name => add_duty(ida, name))
    tab = ann.client.open_tab("/my-form")
    expect not tab.is_visible(split_cover)
    for name in ["Prepare", "Approve", "File"] { tab.click(name) }
    tab.type("Main stand-in", "bo")
    tab.press("escape")
    tab.click(split_cover)
    for name in ["File", "Prepare"] { tab.click("Hand {name} to someone else") }
    tab.type("Stand-in for Prepare", "cy")
    tab.click("Send my form")
    expect form_of(ann).answers == Answers {
      duties: ids[..3],
      stand_in: bo.id,
      handed: [hand(ids[0], cy.id), hand(ids[2], none)],
    }

    tab.reload()
    expect tab.texts(css(".duty-cover"))
      == ["Prepare", "Approve Goes to your main stand-in", "File"]
    expect tab.value("Stand-in for Prepare") == "cy" and tab.value("Stand-in for File") == ""
    tab.type("Stand-in for File", "bo")
    tab.click("Hand Prepare to someone else")
    expect tab.value("Stand-in for File") == "bo"
    tab.click("Send my form")
    expect form_of(ann).answers.handed == [hand(ids[2], bo.id)]
  })
}

test "a duty that's sent unticked goes to the main stand-in once it's ticked again"
    with scenarios, test_tabs {
  play(() => {
    (ida, ann, bo, cy) = (signed_in("admin"), hired("ann"), hired("bo"), hired("cy"))
    assess = add_duty(ida, "Assess tax")
    ann.answers(["Assess tax"], bo, [("Assess tax", cy)])
    tab = ann.client.open_tab("/my-form")
    if each(false, true) { tab.type("Stand-in for Assess tax", "nobody real") }
    for duties in [List<Text>(), [assess]] {
      tab.click("Assess tax")
      tab.click("Send my form")
      expect form_of(ann).answers == Answers { duties, stand_in: bo.id }
    }
  })
}

test "a form says which of its stand-ins have left, and asks for another"
    with scenarios, test_tabs {
  play(() => {
    (ida, ann, bo, cy) = (signed_in("admin"), hired("ann"), hired("bo"), hired("cy"))
    (prepare, file, di) = (add_duty(ida, "Prepare"), add_duty(ida, "File"), hired("di"))
    ann.answers(["Prepare", "File"], bo, [("Prepare", cy), ("File", none)])
    (leavers, news): (List<Worker>, Str) = each(
      ([bo], "Your main stand-in has left the office."),
      ([cy], "Whoever you chose for “Prepare” has left the office."),
      ([bo, cy], "Whoever you chose for “Prepare” has left the office. So has your main stand-in."),
    )
    for person in leavers { ida.send(Server.people.set_disabled(person.id, true)) }
    tab = ann.client.open_tab("/my-form")
    expect tab.texts(css(".alert"))
      == ["{news} Name another if there is one, and send your form again."]
    expect tab.is_visible("Prepare Stand-in has left") == leavers.any(it => it.id == cy.id)
    tab.type("Stand-in for Prepare", "di")
    tab.click("Send my form")
    expect form_of(ann).status is :up_to_date
    expect form_of(ann).answers.handed == [hand(prepare, di.id), hand(file, none)]
  })
}

test "two devices that hand one duty to different people don't overwrite each other unasked"
    with scenarios, test_tabs {
  play(() => {
    (ida, ann, bo, cy) = (signed_in("admin"), hired("ann"), hired("bo"), hired("cy"))
    file = add_duty(ida, "File")
    ann.answers(["File"])
    tab = ann.client.open_tab("/my-form")
    tab.click(split_cover)
    tab.click("Hand File to someone else")
    tab.type("Stand-in for File", "bo")
    ann.answers(["File"], handed: [("File", cy)])
    wait(5s)
    tab.click("Send my form")
    expect form_of(ann).answers.handed == [hand(file, cy.id)]
    tab.click("Keep mine")
    tab.click("Send my form")
    expect form_of(ann).answers.handed == [hand(file, bo.id)]
  })
}

test "a split that hasn't been sent is in view after a reload, and stays open when it's undone"
    with scenarios, test_tabs {
  play(() => {
    ann = hired("ann")
    _ = add_duty(signed_in("admin"), "File")
    ann.answers(["File"])
    tab = ann.client.open_tab("/my-form")
    expect not tab.is_visible("Hand File to someone else")
    tab.click(split_cover)
    tab.click("Hand File to someone else")
    wait(5s)
    tab.reload()
    expect tab.is_visible("Stand-in for File")
    tab.click("Hand File to someone else")
    expect tab.is_visible("Goes to your main stand-in")
  })
}

// ## On a shared browser

// A scene only sees the storage of whoever is signed in, so this looks once Ann is back.
test "unsent changes leave the browser with their owner" with scenarios, test_tabs {
  play(() => {
    (_, ann, _) = (standard_office(), hired("ann"), hired("cy"))
    tab = ann.client.open_tab("/my-form")
    tab.click("Assess tax")
    tab.type("Note", "I also sign for Bo")
    tab.click("Send my form")
    tab.click("Post payments")
    tab.type("Note", "I also sign for Bo.")
    wait(5s)
    expect tab.stored_keys(:unsent).size == 1

    sign_out(tab)
    if each(false, true) {
      sign_in_by_form(tab, "cy", "a-password")
      expect tab.value("Note") == "" and tab.is_visible("0 duties ticked")
      sign_out(tab)
    }

    sign_in_by_form(tab, "ann", "a-password")
    expect tab.stored_keys(:unsent).is_empty()
    expect tab.is_checked("Assess tax") and tab.is_visible("1 duty ticked")
    expect tab.value("Note") == "I also sign for Bo"
  })
}
