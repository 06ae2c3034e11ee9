// Saving a baseline, and what the routes that compare with it show. ../blame has the tests of who
// is blamed.
import server/scenarios
import ../scenes { with_server }
import ../site { Site }

with scenarios

test "a sponsor sees a delay that built up in another project, and its chain" {
  with_server(() => {
    var site = Site.new()
    site.add_project("max")
    site.add_person("sam", "sponsor")
    site.add_line([("Blast", 1), ("Quarry", 2), ("Shipped", 0)])
    site.add_line([("Build", 3), ("Done", 0)], project: 2)
    _ = site.link("Quarry", "Build")

    sam = site.client("sam")
    (moves, chain) = ("/projects/2/moves", "/tasks/{site.id("Done")}/chain")
    expect sam.get(moves).text_at("code") == "no_baseline"
    expect site.names_at(sam.get(chain), "chain", ".id") == "Blast, Quarry, Build, Done"

    for other in [site.lead(1), sam] {
      expect other.put("/projects/2/baseline", "").status() == 403
    }

    site.save_baseline(project: 2)
    expect site.moves_in(sam.get(moves)) == [] and sam.get(chain).int_at("chain.size") == 0

    _ = site.set_days("Quarry", 3)
    _ = site.patch("Quarry", `{"duration_days":4,"name":"Cut"}`)
    expect site.moves_in(sam.get(moves)) == ["2027-03-08 to 2027-03-10 by Quarry, Build, Done"]
    expect sam.get(chain).json_at("chain.0")
      == `{"id":2,"project_id":1,"name":"Cut","was":{"start":"2027-03-02","finish":"2027-03-03"},`
        + `"now":{"start":"2027-03-02","finish":"2027-03-05"},"link":"finish_to_start"}`

    site.save_baseline(project: 2)
    expect site.moves_in(sam.get(moves)) == []
  })
}

test "a chain shows a task that was added, and names one that was deleted" {
  with_server(() => {
    var site = Site.new()
    site.add_line([("Dig", 4), ("Done", 0)])
    site.save_baseline()
    site.add("Pour", 2)
    _ = site.link("Dig", "Pour")
    _ = site.link("Pour", "Done")
    added = site.get_chain("Done")
    expect site.names_at(added, "chain", ".id") == "Pour, Done"
    expect added.json_at("chain.0.was") == "null"

    _ = site.delete("Dig")
    deleted = site.get_chain("Done")
    expect deleted.text_at("chain.0.name") == "Dig" and deleted.json_at("chain.0.now") == "null"
  })
}

test "a milestone that's added after the baseline has the chain that sets its date" {
  (dig_days, finish) = each((5, "2040-01-11"), (4, "2040-01-10"), (6, "2040-01-12"))
  with_server(() => {
    var site = Site.new("2040-01-02")
    site.add_line([("Dig", 5), ("Pour", 3)])
    site.save_baseline()
    site.add("Done", 0)
    _ = site.link("Pour", "Done")
    expect site.set_days("Dig", dig_days).status() == 200

    shown = site.get_chain("Done")
    expect site.names_at(shown, "chain", ".id") == "Dig, Pour, Done"
    expect shown.text_at("chain.0.was.finish") == "2040-01-06"
    expect shown.text_at("chain.1.was.finish") == "2040-01-11"
    expect shown.json_at("chain.2.was") == "null" and shown.text_at("chain.2.now.finish") == finish
    expect site.moves() == []
  })
}
