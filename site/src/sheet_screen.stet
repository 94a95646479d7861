// A choir's list: what to erase and pencil in, song by song.
import icons { Icon }
import ../../share/places { Section }
import ../../src/sheets { Line, Sheet }
import ./layout { Shell }
import ./line_card { LineCard }
import ./replaced_list { ReplacedList }
import ./song_names
import ./tally_view { TallyView }
import ./ticked_list { TickedList }
import ./ticking { ticking_off }

// `section` is kept in the address, so that a link or a printout can be for the altos alone.
view SheetScreen(id: Text, edit section: Section? = none) at "/choirs/{id}" in Shell {
  live sheet = await Server.sheets.of_choir(id)
  live lines = lines_for(@sheet.lines, @section)
  live ticker = ticking_off(@sheet.lines)

  <title>{@sheet.choir}</title>
  <header>
    <hgroup>
      <h1>{@sheet.choir}</h1>
      <p>"Main printing: {@sheet.main_printing}"</p>
    </hgroup>
    <div class="row screen-only">
      <a class="button ghost" href="/reports/new/{id}">
        <Icon name={icons.flag}/>
        "Report a mistake"
      </a>
      <button class="ghost" on.click={Window.print()}><Icon name={icons.printer}/>"Print"</button>
      <a class="button ghost" href="/choirs/{id}/programme">
        <Icon name={icons.list_checks}/>"Programme"
      </a>
      <a class="button ghost" href="/choirs/{id}/settings">
        <Icon name={icons.settings}/>"Settings"
      </a>
    </div>
  </header>
  if not @sheet.may_tick {
    <p class="alert">"You're looking on as the committee. Only the choir's conductors can tick."</p>
  }
  <div class="card"><TallyView tally={@sheet.tally}/></div>
  if not @sheet.lines.is_empty() {
    <SectionPicker lines={@sheet.lines} chosen={edit @section}/>
    if @section is some(chosen) {
      <p class="print-only">"For the {chosen.name} only."</p>
      if @sheet.may_tick and @lines.any(line => line.place.voice is :all_voices) {
        <p class="alert screen-only">
          "A tick is for the whole choir, so tick off “All voices” only once every section has marked it."
        </p>
      }
      if @lines.is_empty() {
        <p class="empty">"There's nothing for the {chosen.name} to mark."</p>
      }
    }
  }
  for song_lines in by_song(@lines) key song_lines[0].song.id {
    <SongPart lines={song_lines} section={@section} may_tick={@sheet.may_tick} ticker={@ticker}/>
  }
  <LeftOut choir_id={id} sheet={@sheet}/>
  <TickedList ticked={@sheet.ticked} may_undo={@sheet.may_tick} ticker={@ticker}/>
  if @sheet.may_tick { <ReplacedList replaced={@sheet.replaced}/> }
}

fn lines_for(lines: [Line], section: Section?) -> List<Line> {
  chosen = section else return copy lines
  lines.filter(line => line.place.voice.concerns(chosen))
}

// The server sends each song's lines together.
fn by_song(lines: [Line]) -> List<List<Line>> {
  var groups = List<List<Line>>()
  for i, line in lines {
    if lines.get(i - 1)?.song.id != line.song.id { groups.push([]) }
    groups[groups.size - 1].push(line)
  }

  groups
}

view SectionPicker(lines: [Line], edit chosen: Section?) {
  <div class="segmented screen-only" role="group" aria-label="Whose corrections to show">
    <button aria-pressed={@chosen is none} on.click={@chosen = none}>"Everyone"</button>
    for section in Section.all {
      <button aria-pressed={@chosen == section} on.click={@chosen = section}>
        "{section.label} "
        <small>{lines_for(lines, section).size}</small>
      </button>
    }
  </div>
}

view SongPart(lines: [Line], section: Section?, may_tick: Bool, ticker: ticking_off) {
  first = lines.first() else return

  <div class="song">
    <h2>
      {first.song.details.title} <small>
        {first.song.details.composer}
      </small> <small class="printing">{first.printing}</small>
    </h2>
    if may_tick {
      <SongButton lines={lines} section={section} ticker={ticker}/>
    }
    <ol class="lines">
      for line in lines key line.instruction.correction_id {
        <LineCard line={line} may_tick={may_tick} ticker={ticker}/>
      }
    </ol>
  </div>
}

// A section's button leaves the lines for all voices, which the others may not have marked yet.
view SongButton(lines: [Line], section: Section?, ticker: ticking_off) {
  live own = lines.filter(line => section is none or line.place.voice.section == section)
  live whose = if section is some(chosen) { "the {chosen.name}’" } else { "all" }
  live label = "Tick off {@whose} {@own.size}"

  if @own.size < 2 { return }

  <button
    class="whole-song ghost screen-only"
    aria-label="{@label} in {lines[0].song.details.title}"
    on.click={await ticker.press_song(@own)}
  >
    <Icon name={icons.check_check}/>
    {@label}
  </button>
}

view LeftOut(choir_id: Text, sheet: Sheet) {
  if sheet.left_out.is_empty() { return }

  <p class="left-out">
    <strong>"Not on the programme, so left out: "</strong>
    {song_names.joined(sheet.left_out, sheet.sung + sheet.left_out)}
    " "
    <a class="screen-only" href="/choirs/{choir_id}/programme">"See the programme"</a>
  </p>
}
