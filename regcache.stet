// A register cache for chips on slow buses.

pub module

import ./core/description

pub type Access = description.Access
pub type Width = description.Width
pub type Register = description.Register
pub type Field = description.Field
pub type Chip = description.Chip
