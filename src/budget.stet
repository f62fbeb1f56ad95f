// Says when to give up looking for a grid that fits. The unit of work is about as long as looking
// at one square for one letter.
//
// A search has a limit on its rounds, but their length goes by an estimate that leaves out the
// walks through the banned words (src/start.stet). With a long ban file, they would last for
// minutes. So it also has a limit on its real work, which counts every step of those walks.

// With a search for each of sixteen climbs, either of these takes about ten seconds.
const max_rounds = 100
const max_work = 2_100_000_000

// These are the costs of a step through the banned words, in each kind of walk.
const work_per_advice_step = 2
const work_per_scorer_step = 5

pub type Budget { rounds_left: Int, work_left: Int }

pub fn Budget.full() -> Budget { Budget { rounds_left: max_rounds, work_left: max_work } }

// One search spends this in about a second. Sixteen of them would take three to get as far.
pub fn Budget.brief() -> Budget { Budget { rounds_left: max_rounds, work_left: max_work / 3 } }

pub fn Budget.is_spent(self) -> Bool { @rounds_left <= 0 or @work_left <= 0 }

pub fn Budget.pay_for_round(edit self) { @rounds_left -= 1 }

pub fn Budget.pay_for_advice(edit self, theme_work: Int, ban_steps: Int) {
  @work_left -= theme_work + work_per_advice_step * ban_steps
}

pub fn Budget.pay_for_swap(edit self, theme_work: Int, ban_steps: Int) {
  @work_left -= theme_work + work_per_scorer_step * ban_steps
}
