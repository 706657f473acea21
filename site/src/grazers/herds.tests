import ./mind { unlearn }

// Undoes all that the grazers have learned, to make herds that others can be compared with.
pub fn unlearn_all(edit herds: Herds) {
  for edit grazer in herds.grazers { unlearn(edit grazer.mind) }
}
