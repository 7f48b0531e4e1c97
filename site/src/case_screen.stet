// One case: how the person comes to hold both duties, and what has been decided about it.
import icons { Icon }
import ../../src/cases { Case }
import ../../src/exceptions
import ./case_parts { status_tone, status_words, when_held }
import ./exception_panel { ExceptionPanel }
import ./layout { Shell }
import ./pair_parts { PairLabel, RiskBadge }
import ./parts { BackLink, Heading }
import ./person_parts { PersonLink }
import ./words { StatusLabel }

view CaseScreen(
  holder_id: Text,
  first: Text,
  second: Text,
) at "/cases/{holder_id}/{first}/{second}" in Shell {
  live file = await Server.exceptions.case_file(holder_id, first, second)

  <main class="flow">
    <BackLink href="/cases">"Cases"</BackLink>
    <Heading title={@file.holder.name} about={@file.holder.job_title}>
      <a class="button" href="/forms/{holder_id}">
        <Icon name={icons.clipboard_list}/>"Read their form"
      </a>
    </Heading>
    <div class="columns with-aside">
      <section class="wide">
        if @file.case is some(case) {
          <Explanation case={case}/>
        } else {
          <h2>"This isn't a case today"</h2>
          <p class="muted">
            "The pair isn't forbidden, or the forms don't put both duties in this person's hands."
          </p>
          <PairLabel pair={@file.pair}/>
        }
      </section>
      <ExceptionPanel file={@file}/>
    </div>
  </main>
}

view Explanation(case: Case) {
  live forbidden = case.forbidden

  <h2>
    if case.absences.is_empty() {
      "Holds both keys every day"
    } else {
      "Would hold both keys during an absence"
    }
  </h2>
  <div class="keys">
    <Key duty={@forbidden.pair.first} is_own={case.performs_first} case={case}/>
    <Icon name={icons.plus}/>
    <Key duty={@forbidden.pair.second} is_own={case.performs_second} case={case}/>
  </div>
  <dl class="facts">
    <dt>"When"</dt><dd>{when_held(case)}</dd>
    <dt>"Risk"</dt>
    <dd>
      <RiskBadge risk={@forbidden.concern.risk}/> <span class="written">
        {@forbidden.concern.harm}
      </span>
    </dd>
    <dt>"Status"</dt><dd><StatusLabel words={status_words(case)} tone={status_tone(case)}/></dd>
  </dl>
  for absent in case.absences {
    <p><a href="/absences/{absent.id}">"See who else could stand in for {absent.name}"</a></p>
  }
}

view Key(duty: Str, is_own: Bool, case: Case) {
  <div class="key" class.inherited={not is_own}>
    <Icon name={icons.key_round}/>
    <strong>{duty}</strong>
    <p>
      if is_own {
        "Their own duty"
      } else {
        "Inherited from "
        for i, absent in case.absences {
          if i > 0 { " or " } <PersonLink person={absent}/>
        }
      }
    </p>
  </div>
}
