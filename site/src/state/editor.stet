// The study that's open, and which of its traits is traced on the tree.
import ../examples { Example }
import ../rules/studies { Study }

pub var study: Study = Example.animals.study()
pub var selected: Size = 0

pub live species = @study.tree.species()

pub fn select(column: Size) { @selected = column }
