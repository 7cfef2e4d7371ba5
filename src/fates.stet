// Finds the households that a run changed, and what became of each.
import ./records { CaseNumber, Household }
import ./rewrite { Rewrite }

pub type Fate =
  | corrected(CaseNumber)
  | rewritten(read Household)
  | opened(read Household)
  | closed(CaseNumber)

// Returns them in the order of the new records, and then the closed cases in that of the old ones.
pub fn find(done: Rewrite) -> List<Fate> {
  before = Set.of(done.before.households.map(household => household.case_number))
  after = Set.of(done.after.households.map(household => household.case_number))
  altered = Set.of(done.before.households.filter_map(record => {
    if done.corrected(record) == record { none } else { copy record.case_number }
  }))

  var fates = List<Fate>()
  for household in done.after.households {
    number = household.case_number
    if not done.kept.has(number) {
      fates.push(if before.has(number) { :rewritten(household) } else { :opened(household) })
    } else if altered.has(number) {
      fates.push(:corrected(number))
    }
  }

  for number in before.difference(after) { fates.push(:closed(number)) }
  fates
}
