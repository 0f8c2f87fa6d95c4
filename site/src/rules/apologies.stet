// Saying sorry, and what comes of it.
import ./animals { Animal }
import ./judging { Helping }
import ./occasions { Occasion }

// It's for the guest's grievance at `occasion`. `due` is the next dinner that they're asked to.
pub data Apology { guest: Animal, occasion: Occasion, due: Occasion? }

pub type Fate = trusted | waiting(Occasion) | kept(Occasion) | broken(Occasion)

pub fn Apology.covers(self, helping: Helping) -> Bool {
  helping.place.animal == @guest and helping.occasion == @occasion
}

// Whether this is the helping by which the guest will judge the player's word.
pub fn Apology.is_tried_by(self, helping: Helping) -> Bool {
  helping.place.animal == @guest and @due == helping.occasion
}

pub fn Apology.is_broken(self, helpings: [Helping]) -> Bool {
  helpings.any(it => @is_tried_by(it) and it.is_grievance())
}

pub fn Apology.fate(self, helpings: [Helping]) -> Fate {
  due = @due else return :trusted
  if @is_broken(helpings) { return :broken(due) }
  if helpings.any(it => @is_tried_by(it)) { :kept(due) } else { :waiting(due) }
}

// The dinner at which a grievance takes its place in the line. After an apology, that can only be
// the one at which the player breaks their word.
pub fn joins_line_at(grievance: Helping, apologies: [Apology]) -> Occasion {
  claim if apologies.all(it => not it.covers(grievance)) {
    result == grievance.occasion
  } else {
    apologies.any(it => it.covers(grievance) and (it.due is none or it.due == result))
  }

  apology = apologies.first_where(it => it.covers(grievance)) else return grievance.occasion
  apology.due else grievance.occasion
}

// The line goes by the dinner at which each grievance joined it, and then by the one that it's for.
pub spec fn is_behind(grievance: Helping, other: Helping, apologies: [Apology]) -> Bool {
  (joined, other_joined) = (joins_line_at(grievance, apologies), joins_line_at(other, apologies))
  Int(joined) > Int(other_joined)
    or (joined == other_joined and Int(grievance.occasion) > Int(other.occasion))
}
