// What's waiting for the committee. On a new server, that's setting up the festival.
import ../../src/answers
import ../../src/checking
import ../../src/songs

pub view CommitteeDesk() {
  live all_songs = Server.songs.list()
  live unchecked_by_printing = Server.checking.counts()
  live waiting_reports = Server.answers.waiting_count()

  by_printing = @unchecked_by_printing else return
  unchecked = by_printing.values().sum()

  <ul class="desk">
    if @all_songs?.size == 0 {
      <Job href="/repertoire" title="List the songs">"Conductors report mistakes by song."</Job>
    }
    if by_printing.is_empty() {
      <Job href="/repertoire" title="List the printings">"Each choir chooses those it owns."</Job>
    }
    if @waiting_reports is some(waiting) and waiting > 0 {
      <Job href="/reports" title="Answer {waiting.with_noun("report", "reports")}">
        "Conductors are waiting to hear."
      </Job>
    }
    if unchecked > 0 {
      <Job href="/repertoire" title="Check {unchecked.with_noun("place", "places")}">
        "Until then, choirs with those printings can't be told."
      </Job>
    }
    <Job href="/corrections/new" title="Record a correction">
      "For a mistake that you've found."
    </Job>
  </ul>
}

view Job(title: Str, children: view(), ...a) {
  <li><a class="card" ...><strong>{title}</strong><small class="muted">children()</small></a></li>
}
