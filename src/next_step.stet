// Decides what a page tells the maker to do next. This is rule 7 in NOTES.md.
import ./advice { Caution }
import ./bar { Shape }
import ./goal { Goal }
import ./model { Model }
import ./notebook { Notebook }
import ./plan { Plan }

// A cut that's planned by an estimated overtone has to leave every pitch this many cents sharp.
const unheard_margin_cents = 100.0

// A trim or a cut is the plan's first stage.
pub type NextStep = stop | tap | trim | cut

pub fn decide(notebook: Notebook, model: Model, plan: Plan, cautions: [Caution]) -> NextStep {
  is_doubted = cautions.any(caution => caution.says_to_tap())
  match plan.verdict {
    // The verdict itself says to stop cutting, and whether to tap.
    :in_tune | :unconfirmed => :stop

    // A doubtful tap is no reason to give up a bar.
    :untunable(_) => if is_doubted { :tap } else { :stop }
    :tunable => if is_doubted { :tap } else { toward(plan.stages[0], notebook, model) }
  }
}

// Until all three pitches have been heard, the only stage that's offered is a cut that stays far
// sharp.
fn toward(stage: Shape, notebook: Notebook, model: Model) -> NextStep {
  has_heard_all = notebook.heard() is not none
  if stage.trim > notebook.removed.trim {
    return if has_heard_all { :trim } else { :tap }
  }

  if has_heard_all or stays_far_sharp(model, notebook.goal, stage) { :cut } else { :tap }
}

fn stays_far_sharp(model: Model, goal: Goal, stage: Shape) -> Bool {
  goal.errors(model.pitches(stage)).all(error => error >= unheard_margin_cents)
}
