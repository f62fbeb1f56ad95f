// Runs each command, and chooses its exit code.
import cli
import io
import ./bound
import ./draft
import ./family { Family }
import ./grid { Grid }
import ./input { BadInput }
import ./options { Options, Wishes }
import ./report
import ./request { Request }
import ./rules
import ./score_command
import ./scorer { Scorer }
import ./stop

// The bound command gives a looser bound in place of listing more paths than this, which take about
// a second and a few hundred megabytes.
const max_bound_steps = 30_000_000

// Exits with 3 if the grid doesn't fit.
fn show_grid(file: cli.File, min_length: Int, shown: Grid, wishes: Wishes) -> u8 {
  demands = input.read_demands(shown.shape, wishes)
  words = input.read_words(file, min_length)
  var counter = Scorer.new(words)
  Stdout.write(report.grid_with_paths(words, demands, shown, counter.score(shown)))
  if demands.are_met_by(shown) { 0 } else { 3 }
}

type Goal = rich_grids | best_grids

fn offer_grids(goal: Goal, asked: Request) -> u8 {
  spec members = asked.members
  spec demands = asked.demands

  // Every grid that's offered is allowed, and fits what was asked for.
  claim before report.leaders_with_paths(_, offered) {
    every entry in offered.entries { members.has(entry.grid) and demands.fit(entry.grid) }
  }

  // The first grid spells at least as many words as a draft that's allowed and fits. With any other
  // draft, that goes for each such grid that's one swap from it.
  claim before report.leaders_with_paths(counted, offered) {
    offered.family == members
      and offered.demands == demands
      and draft.is_matched(counted, offered, asked.drafted)
  }

  // If there's such a grid, `improve` always has a first one to print.
  claim every board: Grid {
    if succeeds
        and goal is :rich_grids
        and asked.drafted is some(own)
        and draft.is_promised(members, demands, own, board) {
      result == 0
    }
  }

  // The verdict is about the search that was asked for, and its leaders really have their scores.
  claim before report.verdict(judged) {
    judged.leaders.family == members
      and judged.leaders.demands == demands
      and judged.leaders.places == asked.effort.top
      and every entry in judged.leaders.entries {
        entry.score == rules.score_of(judged.words, entry.grid)
      }
  }

  stop.with_signal_deferred(() => match goal {
    :rich_grids => improve(asked)
    :best_grids => find_best(asked)
  })
}

// Exits with 1 if it found no grid that fits.
fn improve(asked: Request) -> u8 {
  leaders = stop.until_stopped(
    asked.effort.time_limit,
    stopper => asked.climb(() => stopper.should_stop()).leaders,
  )
  if leaders.entries.is_empty() {
    Console.print("No grid that fits was found by swapping letters. One may still exist.")
    return 1
  }

  Console.print("Best found by swapping letters. Another grid may spell more.")
  Stdout.write(report.leaders_with_paths(asked.words, leaders))
  0
}

// Exits with 1 if it was stopped while some rivals were left, and with 3 if no grid fits.
fn find_best(asked: Request) -> u8 {
  rivals = stop.until_stopped(
    asked.effort.time_limit,
    stopper => asked.search(() => stopper.should_stop()),
  )

  // Listing the leaders checks their scores, so it comes before any verdict is printed.
  listing = report.leaders_with_paths(asked.words, rivals.leaders)
  Stdout.write(report.verdict(rivals))
  Stdout.write(listing)
  if not rivals.is_complete() { 1 } else if rivals.leaders.entries.is_empty() { 3 } else { 0 }
}

fn print_bound(file: cli.File, min_length: Int, members: Family) {
  words = members.possible_words(input.read_list(file, min_length))
  limit = bound.of_family(words, members, max_bound_steps)
  Console.print("No allowed grid spells more than {report.count_of_words(limit)}.")
}

fn run(given: Options) -> u8 {
  min_length = given.min_length
  match given.command {
    :score(file, texts) => score_command.print_scores(input.read_words(file, min_length), texts)
    :show(file, text, wishes) => return show_grid(file, min_length, input.parse_grid(text), wishes)
    :improve(file, text, effort, wishes) => {
      return offer_grids(:rich_grids, input.read_request(file, min_length, text, effort, wishes))
    }
    :best(file, text, effort, wishes) => {
      return offer_grids(:best_grids, input.read_request(file, min_length, text, effort, wishes))
    }
    :bound(file, text) => print_bound(file, min_length, input.parse_family(text))
  }

  0
}

fn main() -> u8 {
  given = cli.read<Options>("richest") catch e { return cli.report(e) }
  run(given) catch e {
    match e {
      BadInput(bad) => io.report(2, "richest: {bad.text}: {bad.problem}")
      io.Error(reason) => io.report(2, "richest: {reason}")
    }
  }
}
