// One person's form as an auditor reads it, and how it has changed.
import icons { Icon }
import locale
import ../../src/forms { FormHistory, SentForm, TickedDuty }
import ./form_parts { FormStatusLabel }
import ./layout { Shell }
import ./parts { BackLink, Heading }
import ./person_parts { PersonLink }

view FormHistoryScreen(person_id: Text, page: u32 = 0) at "/forms/{person_id}" in Shell {
  live history = await Server.forms.history(person_id, page: page)
  live person = @history.person

  <main class="flow">
    <BackLink href="/forms">"Forms"</BackLink>
    <Heading title="{@person.name}'s form" about={@person.job_title}>
      if @person.has_left {
        <span class="status">"Has left, so this no longer counts"</span>
      } else {
        <FormStatusLabel status={@history.status}/>
      }
    </Heading>
    if @history.latest is some(latest) {
      <div class="columns with-aside">
        <LatestAnswers form={latest}/>
        <Changes history={@history} page={page}/>
      </div>
    } else {
      <p class="empty">"{@person.name} hasn't sent a form, so their own duties aren't known."</p>
    }
  </main>
}

view LatestAnswers(form: SentForm) {
  <section class="wide answers">
    <h2>"Duties"</h2>
    if form.duties.is_empty() { <p class="muted">"They ticked none."</p> }
    <ul class="list ticks">
      for duty in form.duties {
        <li>
          <Icon name={icons.square_check}/>
          <div>
            {duty.name}
            if duty.name_now != duty.name { <small>"Since reworded as “{duty.name_now}”"</small> }
          </div>
          if duty.is_retired { <span class="badge">"Retired"</span> }
          <span class="muted"><GoesTo duty={duty}/></span>
        </li>
      }
    </ul>
    <h2>"Main stand-in"</h2>
    <p>
      if form.stand_in is some(stand_in) { <PersonLink person={stand_in}/> } else { "Nobody" }
    </p>
    if not form.note.is_blank() {
      <h2>"Note"</h2>
      <blockquote class="written">{form.note}</blockquote>
    }
  </section>
}

view GoesTo(duty: TickedDuty) {
  "to " if duty.stand_in is some(stand_in) { <PersonLink person={stand_in}/> } else { "nobody" }
}

view Changes(history: FormHistory, page: u32) {
  <section>
    <h2>"History"</h2>
    <ol class="timeline">
      for i, form in history.versions key i {
        <li>
          <small>{locale.date_time(form.sent_at)}</small>
          for line, change in changes(history.versions.get(i + 1) else history.earlier, form)
              key line {
            <p class="written">{change}</p>
          }
          if not form.duties.is_empty() {
            <details>
              <summary>"Who took each duty"</summary>
              for duty in form.duties { <div>"{duty.name} " <GoesTo duty={duty}/></div> }
            </details>
          }
        </li>
      }
    </ol>
    <div class="row">
      if page > 0 {
        <a href="/forms/{history.person.id}?page={page - 1}">"Later versions"</a>
      }
      if history.earlier is not none {
        <a href="/forms/{history.person.id}?page={Int(page) + 1}">"Earlier versions"</a>
      }
    </div>
  </section>
}

// Says how a form differs from the one that was sent before it.
fn changes(previous: read SentForm?, form: SentForm) -> List<Text> {
  var lines = List<Text>()
  duties_before = previous?.duties else []
  for duty in missing_from(duties_before, form.duties) { lines.push("Ticked {duty.name}") }
  for duty in missing_from(form.duties, duties_before) { lines.push("No longer ticks {duty.name}") }
  if form.stand_in?.id != previous?.stand_in?.id {
    lines.push("Named {form.stand_in?.name else "nobody"} as main stand-in")
  }

  for duty in form.duties {
    was = duties_before.first_where(it => it.id == duty.id and it.is_handed)
    if duty.is_handed and (was is none or was?.stand_in?.id != duty.stand_in?.id) {
      lines.push("Handed {duty.name} to {duty.stand_in?.name else "nobody"}")
    } else if not duty.is_handed and was is not none {
      lines.push("Gave {duty.name} back to the main stand-in")
    }
  }

  if form.note != (previous?.note else "") {
    lines.push(if form.note.is_blank() { "Removed the note" } else { "Wrote “{form.note}”" })
  }

  if lines.is_empty() {
    lines.push(if previous is none { "Ticked nothing" } else { "Confirmed with no changes" })
  }

  lines
}

fn missing_from(list: [TickedDuty], wanted: [TickedDuty]) -> List<TickedDuty> {
  wanted.filter(duty => not list.any(other => other.id == duty.id))
}
