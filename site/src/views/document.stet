// The minutes as a document, to read, correct, copy, download or print.
import browser
import icons { Icon }
import locale
import widgets/toasts
import ../desk
import ../forms/correcting { Picks }
import ../pencil { Target }
import ../rules/book { Book }
import ../rules/meeting { Meeting }
import ../rules/report { Account, Content, Report, write }
import ../screens
import ./shelf { BusinessSummary }

pub view MinutesScreen(book: Book) {
  // The position of the meeting whose minutes have buttons to correct them.
  var correcting: Int? = none

  // The minutes stay in view, even if another tab calls a meeting to order.
  fn start_correcting(position: Int) {
    @correcting = position
    screens.show_minutes(position)
  }

  meetings = book.meetings

  if meetings.is_empty() {
    <p class="empty">
      "There are no minutes yet. Call a meeting to order, and they’ll be written as you go."
    </p>
    return
  }

  shown = min(screens.chosen_meeting else meetings.size, meetings.size - 1)
  written = write(meetings[shown], stamp: book.stamp_on(shown))
  report = if desk.is_practice { written.as_practice() } else { written }
  approved = book.approved_positions()
  can_correct = meetings[shown].is_adjourned() and not approved.has(shown)
  is_correcting = can_correct and @correcting == shown

  <div class="minutes">
    <div class="row tools">
      <select aria-label="Which meeting" value={shown} on.change={screens.show_minutes(value)}>
        for index, meeting in reverse meetings key index {
          date = locale.date_time(meeting.opening.at, zone: meeting.opening.zone)
          mark = if approved.has(index) { " · Approved" } else { "" }
          <option value={index}>"{date}{mark}"</option>
        }
      </select>
      if can_correct {
        <button
          class="ghost"
          on.click={if is_correcting { @correcting = none } else { start_correcting(shown) }}
        >
          <Icon name={if is_correcting { icons.check } else { icons.pencil }}/>
          if is_correcting { "Done" } else { "Correct" }
        </button>
      }
      <button class="ghost" on.click={copy_text(report.plain_text())}>
        <Icon name={icons.copy_icon}/>"Copy"
      </button>
      <button class="ghost" on.click={download(meetings[shown], report)}>
        <Icon name={icons.download}/>"Download"
      </button>
      <button class="primary" on.click={Window.print()}><Icon name={icons.printer}/>"Print"</button>
    </div>
    if is_correcting {
      <p class="hint muted" role="status">"Pick what’s wrong in the minutes."</p>
    }
    <Document report={report}>
      view picks(targets) {
        if is_correcting {
          <Picks position={shown} meeting={meetings[shown]} targets={targets}/>
        }
      }
    </Document>
  </div>
}

action copy_text(text: Text) {
  skip if running

  if await Clipboard.write(text) {
    toasts.show("The minutes are copied.", kind: :success)
  } else {
    toasts.show("This browser wouldn’t copy them. Try Download.", kind: :error)
  }
}

fn download(meeting: Meeting, report: Report) {
  day = locale.local_date(meeting.opening.at, meeting.opening.zone)
  name = day.map(it => "minutes-{it}.txt") else "minutes.txt"
  Files.download(
    File([report.plain_text()], if desk.is_practice { "practice-{name}" } else { name })
  )
}

view Document(report: Report, picks: view(List<Target>)) {
  <article class="paper">
    <header>
      <h2>{report.title}</h2>
      <p class="eyebrow">{report.date}</p>
    </header>
    for index, sentence in report.opening key index { <p>{sentence}</p> }
    picks([:text(:club), :text(:chair), :text(:secretary), :roll, :spelling])
    for index, paragraph in report.paragraphs key index {
      <div class="paragraph" class.part={paragraph.is_part}>
        match paragraph.content {
          :motion(account) => <MotionAccount account={account}/>
          :remark(_, text) => <p class="remark">{text}</p>
        }
        picks(targets_in(paragraph.content))
      </div>
    }
    <p>{report.closing}</p>
    <section>
      <h3>"Business carried over"</h3>
      if report.carried_over.is_empty() { <p>"None."</p> }
      for index, leftover in report.carried_over key index {
        <BusinessSummary business={leftover.business} caption={leftover.reason}/>
      }
    </section>
    if report.approval is some(approval) { <p>{approval}</p> }
    if report.signature is some(signature) { <footer>{signature}</footer> }
  </article>
}

fn targets_in(content: Content) -> List<Target> {
  match content {
    :motion(account) => {
      at = account.position
      [:text(:wording(at)), :text(:mover(at)), :text(:seconder(at)), :count(at)]
    }
    :remark(step, _) => [:text(:words(step)), :text(:raiser(step))]
  }
}

view MotionAccount(account: Account) {
  <p>
    <strong class="name">"{account.name}:"</strong>" "<span class="stated">{account.wording}</span>
  </p>
  if not account.history.is_empty() { <p class="history muted">{account.history}</p> }
  <p class="result outcome-{account.outcome.name}">{account.result}</p>
}
