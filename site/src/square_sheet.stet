// The results in one square, and the form that reports a test call there.
import calls
import form_state
import icons { Icon }
import locale
import router
import tab
import widgets/dialog
import widgets/toasts
import ../../share/coverage { Square, Status }
import ../../share/test_call { TestCall }
import ../../src/reports { SquareReports }
import ./layout { Field }
import ./place_label { OnlyYou }
import ./status { StatusBadge, StatusIcon, meaning_of, own_meaning_of }

const discard_question = "Discard this report?"

pub view SquareSheet(square: Square, found: SquareReports, on.close) {
  live status = found.tally.status()
  live decision = calls.deciding_on(found.mine)
  live is_begun = form_state.is_dirty("test-call")

  // Someone in a dead spot has to keep this form until they have signal.
  task ask_before_leaving {
    run while @is_begun

    await router.ask_before_leaving(discard_question)
  }

  action send_result(call: TestCall) {
    skip if running

    await Server.reports.send(square, @decision.seen, call)
    thanks = if found.is_own {
      "Your result is saved."
    } else {
      "Thank you. Your result is on the grid."
    }

    toasts.show(thanks, kind: :success)
    ask_and_close.stop()  // There's no longer anything to ask about.
    on.close()
  }

  action ask_and_close() {
    skip if running

    if @is_begun {
      detail = if send_result.running {
        "It's still being sent, so it may arrive anyway."
      } else {
        "What you've entered here will be lost."
      }

      should_discard = await dialog.confirm(
        discard_question,
        detail,
        accept: "Discard",
        decline: "Keep it",
        is_destructive: true,
      )
      if not should_discard { return }
    }

    await on.close()
  }

  <dialog.Sheet
    side={:right}
    class="square-sheet"
    aria-label="Test calls"
    on.close={ask_and_close()}
  >
    <div class="stack">
      <header>
        <hgroup>
          <h2>
            {found.place_name}
            if found.is_own { " " <OnlyYou/> }
          </h2>
          <p>"{square.spot.setting.label}, on {found.carrier_name}"</p>
        </hgroup>
        <button class="icon ghost" aria-label="Close" on.click={ask_and_close()}>
          <Icon name={icons.x}/>
        </button>
      </header>
      <p class="row summary">
        <StatusBadge status={@status}/>
        if found.is_own { {own_meaning_of(@status)} } else { {meaning_of(@status)} }
      </p>

      <form
        id="test-call"
        class="card"
        key={square}
        data-never-store={if found.is_own { "" }}
        on.submit={send_result(form)}
      >
        <h3>
          if found.mine is none { "Report a test call" } else { "Replace your result" }
        </h3>
        <CallFields/>
        <button class="primary">"Send result"</button>
        <small class="muted">
          if found.is_own {
            "Only you can see this result."
          } else {
            "Neighbors see this without your name. Moderators see who sent it."
          }
        </small>
      </form>

      if @status is not :untested and not found.is_own { <h3>"Each tester's latest call"</h3> }
      <ul class="list">
        if found.mine is some(mine) {
          <CallRow call={mine.call} tester="You">
            <button
              class="ghost small"
              on.click={await Server.reports.withdraw(square, @decision.seen)}
            >
              "Withdraw"
            </button>
          </CallRow>
        }
        for i, call in found.others key i { <CallRow call={call} tester="A neighbor"/> }
      </ul>
    </div>
  </dialog.Sheet>
}

view CallFields() {
  var today = locale.local_date(Clock.now())
  var suggested_day = @today

  // The form may be opened at home, long before it's used in a dead spot.
  task follow_calendar {
    run while tab.visible

    loop {
      @today = locale.local_date(Clock.now())

      // Once a report is begun its call has been made, however long it takes to send.
      if not form_state.is_dirty("test-call") { @suggested_day = @today }
      await sleep(1m)
    }
  }

  <fieldset name="outcome" aria-label="How did it go?">
    <div class="choices">
      <label class="is-working">
        <input type="radio" name="outcome" value="worked" required/> "It worked"
      </label>
      <label class="is-failing">
        <input type="radio" name="outcome" value="failed" required/> "It failed"
      </label>
    </div>
    <small class="muted">
      "It failed if it didn't connect, it dropped, or you couldn't hear each other."
    </small>
  </fieldset>
  <Field
    label="Day of the call"
    name="day"
    type="date"
    value={@suggested_day}
    max={@today}
    required
  />
  <Field
    label="Note (optional)"
    name="note"
    placeholder="Where you stood, or what you heard"
    autocomplete="off"
  />
}

view CallRow(call: TestCall, tester: Str, children: view()) {
  live look = if call.outcome is :worked { Status.working } else { Status.failing }

  <li>
    <span class="outcome toned is-{@look.name}"><StatusIcon status={@look}/></span>
    <div>
      <p class="call">"{call.outcome.label} on {locale.date(call.day)}"</p>
      <small>
        {tester}
        if not call.note.is_blank() { ": “{call.note}”" }
      </small>
    </div>
    children()
  </li>
}
