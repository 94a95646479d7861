// One report, and the committee's answer to it.
import locale
import router
import widgets/dialog
import ../../src/account
import ../../src/printings
import ../../src/reports { Answer, Report }
import ../../src/songs
import ./answering { Answering }
import ./layout { Shell }
import ./notation { ReadingView }
import ./reports_screen { OutcomeBadge }

view ReportScreen(id: Text) at "/reports/{id}" in Shell {
  live report = await Server.reports.one(id)
  live songs = await Server.songs.list()
  live printings = await Server.printings.list()
  live is_on_committee = await Server.account.is_on_committee()
  live heading = "{@report.song.details.title}, {@report.mistake.place.label()}"

  fn take_back() {
    if not await dialog.confirm("Take this report back?", accept: "Take it back") { return }
    await Server.reports.take_back(id)
    router.replace("/reports")
  }

  <title>"Report on {@heading}"</title>
  <header>
    <hgroup>
      <h1>{@heading}</h1>
      <p>"Reported by {@report.sender} on {locale.moment_date(@report.at)}"</p>
    </hgroup>
    if @report.may_take_back { <button on.click={await take_back()}>"Take back"</button> }
  </header>
  <div class="columns">
    <section class="stack">
      <h2>"The mistake"</h2>
      <MistakeView report={@report}/>
    </section>
    <section class="wide stack answer">
      <h2>"The committee's answer " <OutcomeBadge outcome={@report.outcome}/></h2>
      if @report.answer is some(answer) {
        <AnswerView answer={answer}/>
      } else if @is_on_committee {
        <Answering report={@report} songs={@songs} printings={@printings}/>
      } else {
        <p class="muted">
          "The committee hasn't answered yet. Don't have anyone mark this until it has."
        </p>
      }
    </section>
  </div>
}

view MistakeView(report: Report) {
  live mistake = report.mistake
  live place = @mistake.place

  <dl class="mistake">
    <dt>"What's wrong"</dt>
    <dd>{@place.subject()}</dd>
    <dt>"{report.printing} says"</dt>
    <dd><ReadingView reading={@mistake.says} aspect={@place.aspect} voice={@place.voice}/></dd>
    if @mistake.should_be is some(reading) {
      <dt>"Suggested reading"</dt>
      <dd><ReadingView reading={reading} aspect={@place.aspect} voice={@place.voice}/></dd>
    }
    if not @mistake.comment.is_blank() {
      <dt>"Why"</dt>
      <dd>{@mistake.comment}</dd>
    }
  </dl>
}

view AnswerView(answer: Answer) {
  if answer.correction_id is some(id) {
    <p><a href="/corrections/{id}">"See the correction"</a></p>
  } else {
    <p class="reply">{answer.reply}</p>
  }
  <small class="muted">"{answer.author} · {locale.date_time(answer.at)}"</small>
}
