pub table Trade | label: Str   | worker: Str {
  plumbing      | "Plumbing"   | "Plumber"
  electrical    | "Electrical" | "Electrician"
}
