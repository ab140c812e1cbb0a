// The one step back that u gives, to the year as it was before his last walk or rest.
import ./diary { Bookmark }
import ./game { Game }

pub type StepBack {
  // Where it leads. That's none once he has taken it, or done a job.
  pub readonly year: Game? = none,
  // A walk replaces `year` only at its first step, since he may stop it before any time passes.
  pub readonly awaits_first_step: Bool = false,
  pub readonly was_ever_taken: Bool = false,
}

pub fn StepBack.new(take year: Game?) -> StepBack { StepBack { year } }

pub fn StepBack.before_resting(edit self, state: Game) { @year = state }

// A walk to the door at which he stands is only a knock, and leaves the step back as it is.
pub fn StepBack.before_setting_out(edit self, is_only_a_knock: Bool) {
  @awaits_first_step = not is_only_a_knock
}

pub fn StepBack.before_stepping(edit self, state: Game) {
  if @awaits_first_step { @year = state }
  @awaits_first_step = false
}

// Going back now would drop the job's promise.
pub fn StepBack.after_a_job(edit self) { @year = none }

// Returns the year to go back to, if there is one, and leaves no second step.
pub fn StepBack.take(edit self) -> Game? {
  year = try @year.take()
  @was_ever_taken = true
  year
}

// A save has only the year's place in the diary, and replays it from that.
pub fn StepBack.to_save(self) -> Bookmark? { diary.bookmark(try @year) }
