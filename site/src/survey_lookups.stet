// What several screens look up in the survey.
import ../../src/survey { Survey }
import ../../src/surveyed { Surveyed }

pub fn is_affected(apartment: Surveyed) -> Bool { apartment.condition is :sighted(_) }

pub fn members_of(current: Survey, visit_number: Int) -> List<Surveyed> {
  current.apartments.filter(it => it.visit == visit_number)
}

// An address names a visit by an apartment in it, as `visit_of`, since visits are renumbered as
// others come and go. This is empty if that apartment is in none.
pub fn members_of_visit_with(current: Survey, apartment_id: Text?) -> List<Surveyed> {
  number = current.apartments.first_where(it => it.id == apartment_id)?.visit else return []
  members_of(current, number)
}
