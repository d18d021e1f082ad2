{
  "applications": [
    { "name": "Letters", "needs": ["whole_for_readers", "survives_kill", "keeps_previous"] },
    { "name": "Case register", "needs": ["one_writer", "survives_kill", "saves_after_kill", "keeps_hard_links"] },
    { "name": "Payroll", "needs": ["one_writer", "survives_kill", "survives_power_cut"] },
    { "name": "Old forms viewer", "needs": ["case_insensitive"] }
  ]
}
