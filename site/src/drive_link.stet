import ../../src/drive { Need }
import ./dates

// Leads to the day of a drive, which has its history and its menu.
pub view DriveLink(need: Need) {
  <a href="/drives?day={need.day}">"{dates.with_year(need.day)}, {need.shift.name}"</a>
}
