// The timeline's ledger, as words and figures.
import fields
import ../rules/channel { Link }
import ../rules/island { Cause }
import ../rules/naive { Crossing }
import ../sea/chart { name_of, title_of }
import ../sea/survey { Method, Survey }

const unknown = "–"

// A row has a cell for each of its sheet's headings. The first is its name. `link` is for a
// channel's row.
pub data Row { cells: List<Text>, link: Link? = none }
pub Row is fields.Fields

pub data Sheet { headings: List<Text>, rows: List<Row> }

pub data Ledger { islands: Sheet, channels: Sheet, sum: Text? }

pub fn Ledger.of(survey: Survey, method: Method) -> Ledger {
  match method {
    :census => of_census(survey)
    :naive => of_naive_count(survey)
  }
}

fn of_census(survey: Survey) -> Ledger {
  census = survey.census
  islands = in_order_of(census.recorded_at).map(island => {
    (time, count) = (census.recorded_at[island], survey.count_at(:census, :island(island)))
    Row { cells: [name_of(island), seconds(time), figure(count), words_for(census.causes[island])] }
  })

  channels = census.passages.map(passage => {
    account = passage.account
    times = [passage.left_at, passage.arrived_at].map(seconds)
    counts = [account.sent, account.received, account.recorded].map(figure)
    Row { cells: [title_of(account.link)] + times + counts, link: account.link }
  })

  Ledger {
    islands: Sheet { headings: ["Island", "Time", "Tokens", "Cause"], rows: islands },
    channels: Sheet {
      headings: ["Channel", "Left", "Arrived", "Sent", "Received", "Recorded"],
      rows: channels.sorted_by(row => row.cells[0]),
    },
    sum: sum_of_census(survey),
  }
}

fn sum_of_census(survey: Survey) -> Text? {
  if not survey.is_finished(:census) { return none }
  (ashore, afloat) = survey.census.ashore_and_afloat()
  "{figure(ashore)} on islands + {figure(afloat)} in channels = {figure(ashore + afloat)}"
}

fn of_naive_count(survey: Survey) -> Ledger {
  clerk = survey.clerk
  islands = in_order_of(clerk.visited_at).map(island => {
    counts = [survey.count_at(:naive, :island(island)), clerk.count.stops[island]?.count]
    Row { cells: [name_of(island), seconds(clerk.visited_at[island])] + counts.map(figure) }
  })

  channels = clerk.count.links.keys().map(link => {
    times = [clerk.visited_at[link.from], clerk.visited_at[link.to]].map(seconds)
    Row { cells: [title_of(link)] + times + [outcome(clerk.count.crossing(link))], link }
  })

  Ledger {
    islands: Sheet {
      headings: ["Island", "Visited", "Tokens", "With its channels"],
      rows: islands,
    },
    channels: Sheet {
      headings: ["Channel", "Start visited", "End visited", "Came out between"],
      rows: channels.sorted_by(row => row.cells[0]),
    },
    sum: sum_of_naive_count(survey),
  }
}

fn outcome(crossing: Crossing?) -> Text {
  known = crossing else return unknown
  "{figure(known.tokens)} {if known.is_gained { "gained" } else { "lost" }}"
}

fn sum_of_naive_count(survey: Survey) -> Text? {
  (gained, lost) = try survey.gained_and_lost()
  "{figure(Int(survey.census.token_count))} + {figure(gained)} gained − {figure(lost)} lost = "
    + figure(survey.clerk.audit.total)
}

// The islands by their times, as those are written, and then by name. Those with none come last.
fn in_order_of(times: [F32?]) -> List<Size> {
  List
    .filled_by(times.size, island => Size(island))
    .sorted_by(island => (times[island] is none, tenths(times[island] else 0), name_of(island)))
}

fn words_for(cause: Cause?) -> Text {
  match cause else return unknown {
    :touch => "touched"
    :marker(from) => "marker from {name_of(from)}"
  }
}

fn tenths(time: F32) -> Int { (time * 10).round().to_int_clamped() }

fn seconds(time: F32?) -> Text { (F64(tenths(time else return unknown)) / 10).to_fixed(1) }

fn figure(count: Int?) -> Text { count?.with_commas() else unknown }

expect [seconds(none), seconds(0), seconds(5.25), seconds(9.96)] == ["–", "0.0", "5.3", "10.0"]
expect in_order_of([none, 10, 7.54, 7.46, none, 0]) == [5, 2, 3, 1, 0, 4]
