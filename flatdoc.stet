// Turns a nested document into flat pairs of keys and values, and back.

pub module

import ./options as settings

pub type Options = settings.Options
pub type Separator = settings.Separator
pub type IndexStyle = settings.IndexStyle
pub type Depth = settings.Depth
