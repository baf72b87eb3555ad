// What everyone with a role may know about a trial. What grows where is kept apart, in a Plan.

pub type TrialName = Text
  where not it.is_blank() and it.char_count() <= 80, "Enter a name of up to 80 characters."

pub type Site = Text where it.char_count() <= 80, "Keep the site to 80 characters."

pub data TrialDetails { name: TrialName, site: Site = "" }

pub type Stage = planning | harvest | closed

// `plots` has the plots' numbers in order, from when the harvest starts.
pub data Trial { details: TrialDetails, stage: Stage = :planning, plots: List<Int> = [] }
