import tasks
import test_tabs { BrowserTab, css }
import server/scenarios { TestClient, becomes_true, kill, move_clock, start, wait }
import ./duties
import ./main { play }
import ./office {
  add_duty, answer, employee, hand, invited, sending, sign_in_by_form, signed_in, standard_office,
}
import ./people
import ./forms

fn form_of(person: TestClient) -> MyForm { person.send(Server.my_form.get()) }

test "a form is saved for its sender alone, and lasts through a restart" with scenarios {
  play(() => {
    (ida, ann, (bo, bo_id)) = (signed_in("admin"), employee("ann"), invited("bo"))
    (prepare, _) = (add_duty(ida, "Prepare"), add_duty(ida, "Approve"))
    answer(ann, [prepare, prepare, "made up"], stand_in: bo_id)
    kill()
    start([])
    expect form_of(ann).answers == Answers { duties: [prepare], stand_in: bo_id }
    expect form_of(ann).status is :up_to_date
    expect form_of(bo).answers == Answers {} and form_of(bo).status is :not_sent
  })
}

test "a stand-in has to be someone else who is still in the office" with scenarios {
  play(() => {
    (ida, (ann, ann_id), (_, bo_id)) = (signed_in("admin"), invited("ann"), invited("bo"))
    expect answer(ann, [], stand_in: ann_id) fails e
      and e.message == "You can't stand in for yourself."
    answer(ann, [], stand_in: bo_id)
    ida.send(Server.people.set_disabled(bo_id, true))
    expect form_of(ann).status is :stand_in_left and form_of(ann).answers.stand_in is none
    expect ann.send(Server.my_form.colleagues()).map(it => it.profile.name) == ["Lead auditor"]
    for id in [bo_id, "made up"] {
      expect answer(ann, [], stand_in: id) fails e and e.message.contains("no longer in the office")
    }
  })
}

test "a new or reworded duty puts a form out of date, and can't be vouched for unseen"
    with scenarios {
  play(() => {
    (ida, ann) = (signed_in("admin"), employee("ann"))
    prepare = add_duty(ida, "Prepare")
    answer(ann, [prepare])
    from_old_screen = sending(ann, Answers { duties: [prepare] })
    _ = add_duty(ida, "Approve")
    expect ann.send(from_old_screen) fails e and e.message.contains("has just changed")
    expect form_of(ann).status is :out_of_date
    expect form_of(ann).questions.map(it => it.is_new) == [false, true]

    answer(ann, [prepare])
    wording = Wording { name: "Prepare", area: "Refunds" }
    moved =
      ida.send(Server.duties.reword(prepare, Edit.of(wording, Wording { ..wording, area: "Desk" })))
    expect form_of(ann).status is :up_to_date
    _ = ida.send(Server.duties.reword(prepare, Edit.of(moved, Wording { ..moved, name: "Pay" })))
    expect form_of(ann).questions.map(it => it.is_new) == [true, false]
  })
}

test "a retired duty leaves the form, and is asked about again once it's restored" with scenarios {
  play(() => {
    (ida, ann) = (signed_in("admin"), employee("ann"))
    file = add_duty(ida, "File")
    answer(ann, [file])
    ida.send(Server.duties.retire(Seen.of(ida.send(Server.duties.list())[0])))
    expect form_of(ann).questions.is_empty() and form_of(ann).answers.duties.is_empty()
    expect form_of(ann).status is :up_to_date
    ida.send(Server.duties.restore(file))
    expect form_of(ann).status is :out_of_date and form_of(ann).answers.duties == [file]
  })
}

test "of three devices that send different answers at once, only one is saved" with scenarios {
  play(() => {
    (ida, ann) = (signed_in("admin"), employee("ann"))
    ids = ["Prepare", "Approve", "File"].map(name => add_duty(ida, name))
    sends = ids.map(id => sending(ann, Answers { duties: [id] }))
    simulate(only: [], () => {
      statuses = tasks.map_index(3, i => ann.post_call(sends[i]).status())
      expect statuses.count(it => it == 200) == 1
      expect form_of(ann).answers.duties == [ids[statuses.find(200) else never]]
    })
  })
}

test "one employee can't fill the server with forms, and can send again the next day"
    with scenarios {
  play(() => {
    (ann, bo) = (employee("ann"), employee("bo"))
    call = sending(ann, Answers {})
    statuses = List.filled_by(100, _ => ann.post_call(call).status())
    expect statuses.count(it => it == 200) == 50
    answer(bo, [])
    move_clock(24h - 1m)
    expect ann.send(call) fails e and e.message.contains("50 times in 24 hours")
    move_clock(1m)
    for _ in 0..50 { _ = ann.send(call) }
  })
}

// ## Handing duties to others

test "a duty can't be handed to its owner, to a leaver or to two people" with scenarios {
  play(() => {
    (ida, (ann, ann_id)) = (signed_in("admin"), invited("ann"))
    ((_, bo), (_, cy), (_, di)) = (invited("bo"), invited("cy"), invited("di"))
    assess = add_duty(ida, "Assess tax")
    ida.send(Server.people.set_disabled(di, true))
    answer(ann, [assess], bo, [hand(assess, cy)])
    saved = ida.send(Server.forms.history(ann_id))
    expect answer(ann, [assess], bo, [hand(assess, ann_id)]) fails e
      and e.message == "You can't stand in for yourself."
    for id in [di, "made up"] {
      expect answer(ann, [assess], bo, [hand(assess, id)]) fails e
        and e.message.contains("no longer in the office")
    }

    expect answer(ann, [assess], bo, [hand(assess, none), hand(assess, cy)]) fails e
      and e.message == "A duty can go to only one stand-in."
    expect ida.send(Server.forms.history(ann_id)) == saved
    expect form_of(ann).answers.handed == [hand(assess, cy)]
  })
}

test "sending a form with a duty unticked drops its choice, whoever that was" with scenarios {
  play(() => {
    (ida, (ann, ann_id), (_, bo), (_, cy)) =
      (signed_in("admin"), invited("ann"), invited("bo"), invited("cy"))
    (assess, file) = (add_duty(ida, "Assess tax"), add_duty(ida, "File"))
    answer(ann, [assess, file], bo, [hand(file, none), hand(assess, cy)])
    expect form_of(ann).answers.handed == [hand(assess, cy), hand(file, none)]
    answer(ann, [file], bo, [hand(assess, each(cy, ann_id)), hand(file, none), hand("made up", cy)])
    expect form_of(ann).answers.handed == [hand(file, none)]
    answer(ann, [assess, file], bo, form_of(ann).answers.handed)
    expect form_of(ann).answers.handed == [hand(file, none)]
  })
}

test "a duty whose stand-in has left goes to nobody, which stops mattering once it's retired"
    with scenarios {
  play(() => {
    (ida, ann, (_, bo), (_, cy)) =
      (signed_in("admin"), employee("ann"), invited("bo"), invited("cy"))
    file = add_duty(ida, "File")
    answer(ann, [file], bo, [hand(file, cy)])
    ida.send(Server.people.set_disabled(cy, true))
    expect form_of(ann).status is :stand_in_left
    expect form_of(ann).answers
      == Answers { duties: [file], stand_in: bo, handed: [hand(file, none)] }
    ida.send(Server.duties.retire(Seen.of(ida.send(Server.duties.list())[0])))
    expect form_of(ann).status is :up_to_date and form_of(ann).answers == Answers { stand_in: bo }
  })
}

// ## Through the page

test "an employee ticks their duties, names a stand-in, and later clears it"
    with scenarios, test_tabs {
  play(() => {
    (ida, ann, (_, bo_id)) = (signed_in("admin"), employee("ann"), invited("bo"))
    tab = ann.open_tab("/")
    expect tab.has_text(css("main"), "There's nothing to answer yet.")
    ids = ["Prepare", "Approve", "File"].map(name => add_duty(ida, name))
    tab.reload()
    for name in ["File", "Prepare"] { tab.click(name) }
    tab.type("Main stand-in", "nobody real")
    tab.click("Send my form")
    expect tab.is_visible("Choose a colleague from the list, or leave this blank.")
    tab.type("Main stand-in", "bo")
    tab.type("Note", "I also post letters.")
    tab.click("Send my form")
    expect tab.is_visible("You sent this on Mar 1, 2027. If your work changes, send it again.")
    expect form_of(ann).answers
      == Answers { duties: [ids[0], ids[2]], stand_in: bo_id, note: "I also post letters." }

    tab.reload()
    expect tab.is_checked("File")
      and not tab.is_checked("Approve")
      and tab.value("Main stand-in") == "bo"
    expect tab.is_visible("2 duties ticked")
    tab.type("Main stand-in", "")
    tab.click("Send my form")
    expect form_of(ann).answers.stand_in is none
  })
}

test "a duty that's added while a form is open is pointed out before it's sent"
    with scenarios, test_tabs {
  play(() => {
    (ida, ann) = (signed_in("admin"), employee("ann"))
    prepare = add_duty(ida, "Prepare")
    answer(ann, [])
    tab = ann.open_tab("/my-form")
    tab.click("Prepare")
    _ = add_duty(ida, "Approve")
    expect becomes_true(5s, () => tab.is_visible("Approve New or reworded"))
    wait(1s)
    tab.click("Send my form")
    expect form_of(ann).status is :out_of_date and tab.has_text(css("body"), "has changed since")
    tab.click("Send my form")
    expect form_of(ann).status is :up_to_date and form_of(ann).answers.duties == [prepare]
  })
}

test "someone with no duties can say so" with scenarios, test_tabs {
  play(() => {
    ann = employee("ann")
    _ = add_duty(signed_in("admin"), "Prepare")
    ann.open_tab("/my-form").click("Send my form")
    expect form_of(ann).status is :up_to_date
  })
}

const split_cover = "Hand some duties to someone else"

test "an employee hands duties to a colleague and to nobody, and takes a choice back"
    with scenarios, test_tabs {
  play(() => {
    (ida, ann, (_, bo), (_, cy)) =
      (signed_in("admin"), employee("ann"), invited("bo"), invited("cy"))
    ids = ["Prepare", "Approve", "File", "Stamp"].map(name => add_duty(ida, name))
    tab = ann.open_tab("/my-form")
    expect not tab.is_visible(split_cover)
    for name in ["Prepare", "Approve", "File"] { tab.click(name) }
    tab.type("Main stand-in", "bo")
    tab.press("escape")
    tab.click(split_cover)
    for name in ["File", "Prepare"] { tab.click("Hand {name} to someone else") }
    tab.type("Stand-in for Prepare", "cy")
    tab.click("Send my form")
    expect form_of(ann).answers
      == Answers { duties: ids[..3], stand_in: bo, handed: [hand(ids[0], cy), hand(ids[2], none)] }

    tab.reload()
    expect tab.texts(css(".duty-cover"))
      == ["Prepare", "Approve Goes to your main stand-in", "File"]
    expect tab.value("Stand-in for Prepare") == "cy" and tab.value("Stand-in for File") == ""
    tab.type("Stand-in for File", "bo")
    tab.click("Hand Prepare to someone else")
    expect tab.value("Stand-in for File") == "bo"
    tab.click("Send my form")
    expect form_of(ann).answers.handed == [hand(ids[2], bo)]
  })
}

test "a duty that's sent unticked goes to the main stand-in once it's ticked again"
    with scenarios, test_tabs {
  play(() => {
    (ida, ann, (_, bo), (_, cy)) =
      (signed_in("admin"), employee("ann"), invited("bo"), invited("cy"))
    assess = add_duty(ida, "Assess tax")
    answer(ann, [assess], bo, [hand(assess, cy)])
    tab = ann.open_tab("/my-form")
    if each(false, true) { tab.type("Stand-in for Assess tax", "nobody real") }
    for duties in [List<Text>(), [assess]] {
      tab.click("Assess tax")
      tab.click("Send my form")
      expect form_of(ann).answers == Answers { duties, stand_in: bo }
    }
  })
}

test "a form says which of its stand-ins have left, and asks for another"
    with scenarios, test_tabs {
  play(() => {
    (ida, ann, (_, bo), (_, cy)) =
      (signed_in("admin"), employee("ann"), invited("bo"), invited("cy"))
    (prepare, file, (_, di)) = (add_duty(ida, "Prepare"), add_duty(ida, "File"), invited("di"))
    answer(ann, [prepare, file], bo, [hand(prepare, cy), hand(file, none)])
    (leavers, news): (List<Text>, Str) = each(
      ([bo], "Your main stand-in has left the office."),
      ([cy], "Whoever you chose for “Prepare” has left the office."),
      ([bo, cy], "Whoever you chose for “Prepare” has left the office. So has your main stand-in."),
    )
    for id in leavers { ida.send(Server.people.set_disabled(id, true)) }
    tab = ann.open_tab("/my-form")
    expect tab.texts(css(".alert"))
      == ["{news} Name another if there is one, and send your form again."]
    expect tab.is_visible("Prepare Stand-in has left") == leavers.has(cy)
    tab.type("Stand-in for Prepare", "di")
    tab.click("Send my form")
    expect form_of(ann).status is :up_to_date
    expect form_of(ann).answers.handed == [hand(prepare, di), hand(file, none)]
  })
}

test "two devices that hand one duty to different people don't overwrite each other unasked"
    with scenarios, test_tabs {
  play(() => {
    (ida, ann, (_, bo), (_, cy)) =
      (signed_in("admin"), employee("ann"), invited("bo"), invited("cy"))
    file = add_duty(ida, "File")
    answer(ann, [file])
    tab = ann.open_tab("/my-form")
    tab.click(split_cover)
    tab.click("Hand File to someone else")
    tab.type("Stand-in for File", "bo")
    answer(ann, [file], handed: [hand(file, cy)])
    wait(5s)
    tab.click("Send my form")
    expect form_of(ann).answers.handed == [hand(file, cy)]
    tab.click("Keep mine")
    tab.click("Send my form")
    expect form_of(ann).answers.handed == [hand(file, bo)]
  })
}

test "a split that hasn't been sent is in view after a reload, and stays open when it's undone"
    with scenarios, test_tabs {
  play(() => {
    ann = employee("ann")
    answer(ann, [add_duty(signed_in("admin"), "File")])
    tab = ann.open_tab("/my-form")
    expect not tab.is_visible("Hand File to someone else")
    tab.click(split_cover)
    tab.click("Hand File to someone else")
    wait(5s)
    tab.reload()
    expect tab.is_visible("Stand-in for File")
    tab.click("Hand File to someone else")
    expect tab.is_visible("Goes to your main stand-in")
  })
}

// ## On a shared browser

fn sign_out(tab: BrowserTab) {
  tab.click("Your account")
  tab.click("Sign out")
}

// A scene only sees the storage of whoever is signed in, so this looks once Ann is back.
test "unsent changes leave the browser with their owner" with scenarios, test_tabs {
  play(() => {
    (_, ann, _) = (standard_office(), employee("ann"), employee("cy"))
    tab = ann.open_tab("/my-form")
    tab.click("Assess tax")
    tab.type("Note", "I also sign for Bo")
    tab.click("Send my form")
    tab.click("Post payments")
    tab.type("Note", "I also sign for Bo.")
    wait(5s)
    expect tab.stored_keys(:unsent).size == 1

    sign_out(tab)
    if each(false, true) {
      sign_in_by_form(tab, "cy", "a-password")
      expect tab.value("Note") == "" and tab.is_visible("0 duties ticked")
      sign_out(tab)
    }

    sign_in_by_form(tab, "ann", "a-password")
    expect tab.stored_keys(:unsent).is_empty()
    expect tab.is_checked("Assess tax") and tab.is_visible("1 duty ticked")
    expect tab.value("Note") == "I also sign for Bo"
  })
}
