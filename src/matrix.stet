// The build matrix: the dimensions along which builds differ.
import json { Json }

const name_characters =
  ascii_set_where(c => c is 'a'..='z' | 'A'..='Z' | '0'..='9' | '_' | '-' | '.' | '+')

// The name of a dimension, or of one of its values.
pub type Name = Text
  where 1 <= it.size <= 64 and it.bytes.all(c => name_characters.has(c)),
    "must be 1 to 64 letters, digits, or any of _ - . +"

pub type Values = List<Name>
  where 1 <= it.size <= 64 and Set.of(it).size == it.size, "must list 1 to 64 different values"

// `default` is the value of a build that doesn't name this dimension, as none did before it was
// added.
pub data Dimension is Json { name: Name, values: Values, default: Name? = none }
  where default is none or values.any(value => value == default),
    "the default must be one of the values"

pub type Dimensions = List<Dimension>
  where it.size <= 32 and Set.of(it.map(each => each.name)).size == it.size,
    "must list at most 32 dimensions, with different names"

pub data Matrix { dimensions: Dimensions = [] }
