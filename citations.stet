// Finds the citations in a legal brief, and ties each shorthand to the case that it means.

pub module

import ./places

pub type Location = places.Location
pub type Span = places.Span
