{
  "applications": [
    { "name": "Letters", "needs": ["whole_for_readers", "survives_kill"], "method": "link-backup" },
    {
      "name": "Notes",
      "needs": ["survives_kill", "keeps_hard_links"],
      "steps": ["open the document", "empty it", "write the first half", "write the second half", "close it"]
    }
  ]
}
