// Says how far a choir has got, and what it should know before the next rehearsal.
import icons { Icon }
import ../../src/tallies { Tally }

pub view TallyView(tally: Tally) {
  live total = tally.done + tally.left

  <div class="summary">
    if tally.songs == 0 {
      <strong>"This choir sings none of the festival's songs"</strong>
    } else if tally.left > 0 {
      <strong>"{places(tally.left)} to mark"</strong>
      <span class="muted">"{tally.done} of {@total} done"</span>
      <progress aria-label="Places done" value={tally.done} max={@total}></progress>
    } else if tally.unchecked == 0 {
      <strong class="success">
        <Icon name={icons.circle_check}/>"The books have every correction"
      </strong>
    } else {
      <strong>"Nothing to mark for now"</strong>
    }
    if tally.erasures > 0 {
      <p class="danger">
        <Icon name={icons.eraser}/>
        "Bring erasers: the committee has changed its mind at {places(tally.erasures)}."
      </p>
    }
    if tally.unchecked > 0 {
      <p class="warning">
        <Icon name={icons.search}/>
        "The committee has yet to check {places(tally.unchecked)} in these books, so more may come."
      </p>
    }
  </div>
}

fn places(count: Int) -> Text { count.with_noun("place", "places") }
