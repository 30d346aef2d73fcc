// Why the indexes go on saying what the ledgers do.

part of catalog

spec fn lists(runs: Map<Tag, List<Run>>, run: Run) -> Bool {
  runs.get(run.file) is some(list) and list.has(run)
}

spec fn is_filed(runs: Map<Tag, List<Run>>) -> Bool {
  every file, list in runs {
    every run in list { run.file == file }
  }
}

spec fn any_covers(runs: [Run], block: Int) -> Bool {
  any run in runs { covers(run, block) }
}

spec fn has_id(entries: [Entry], id: Tag) -> Bool {
  any entry in entries { entry.record.id == id }
}

spec fn rises(runs: [Run], key: pure fn(Run) -> Int) -> Bool {
  every j in 0..runs.size {
    every i in 0..j { key(runs[i]) < key(runs[j]) }
  }
}

// Returns the ledgers with the fresh ones in their places.
spec fn overlaid(ledgers: [Ledger], fresh: Map<Region, Ledger>) -> [Ledger] {
  claim result.size == ledgers.size
  claim every region: Region {
    if region < ledgers.size { result[region] == (fresh.get(region) else ledgers[region]) }
  }

  range_list(0, ledgers.size).map(region => {
    (if 0 <= region < geometry.max_regions { fresh.get(region) } else { none }) else ledgers[region]
  })
}

// Whether the difference is just what the first ledgers have and the second lack.
spec fn lacks(first: [Ledger], second: [Ledger], difference: Difference) -> Bool {
  (every entry: Entry {
    difference.entries.has(entry) == (has_entry(first, entry) and not has_entry(second, entry))
  })
    and every run: Run {
      difference.runs.has(run) == (has_run(first, run) and not has_run(second, run))
    }
}

spec fn is_in(fresh: Map<Region, Ledger>, entry: Entry) -> Bool {
  fresh.get(entry.region) is some(ledger) and ledger.records.has(entry.record)
}

spec fn are_told_apart(fresh: Map<Region, Ledger>, first: Entry, second: Entry) -> Bool {
  first == second
    or first.record.id != second.record.id
    or not is_in(fresh, first)
    or not is_in(fresh, second)
}

spec fn has_ids_once(fresh: Map<Region, Ledger>) -> Bool {
  every first: Entry {
    every second: Entry { are_told_apart(fresh, first, second) }
  }
}

// Whether the records' ids are new and different, and have been added.
spec fn are_added(before: Set<Tag>, after: Set<Tag>, records: [Record]) -> Bool {
  (every id in before { after.has(id) }) and every record in records {
    after.has(record.id)
      and not before.has(record.id)
      and every other in records { other.id != record.id or other == record }
  }
}

// Whether the list has gained an entry for just those of the records that the others lack.
spec fn gains(
  before: [Entry],
  after: [Entry],
  region: Region,
  records: [Record],
  others: [Record],
) -> Bool {
  every entry: Entry {
    after.has(entry)
      == (before.has(entry)
        or (entry.region == region and records.has(entry.record) and not others.has(entry.record)))
  }
}

// The only region whose ledger can have the run.
spec fn home_of(shape: Geometry, run: Run) -> Region {
  min(run.block / shape.data_per_region, shape.regions - 1)
}

spec fn is_at_home(ledgers: [Ledger], shape: Geometry, run: Run) -> Bool {
  ledgers.get(home_of(shape, run)) is some(ledger) and ledger.runs.has(run)
}

spec fn is_only_in(first: [Ledger], second: [Ledger], shape: Geometry, run: Run) -> Bool {
  is_at_home(first, shape, run) and not is_at_home(second, shape, run)
}

proof fn runs_are_at_home(ledger: Ledger, shape: Geometry, region: Int) {
  require ledger.belongs_in(shape, region)
  claim every run in ledger.runs { home_of(shape, run) == region }
}

proof fn runs_are_found_at_home(ledgers: [Ledger], shape: Geometry) {
  require all_belong(ledgers, shape)
  claim every run: Run { has_run(ledgers, run) == is_at_home(ledgers, shape, run) }
}

spec fn has_unique_ids(ledgers: [Ledger]) -> Bool {
  every first: Entry {
    every second: Entry {
      if has_entry(ledgers, first)
          and has_entry(ledgers, second)
          and first.record.id == second.record.id {
        first == second
      }
    }
  }
}

spec fn all_belong(ledgers: [Ledger], shape: Geometry) -> Bool {
  every region, ledger in ledgers { ledger.belongs_in(shape, region) }
}

spec fn are_listed(
  before: Map<Tag, List<Run>>,
  after: Map<Tag, List<Run>>,
  removed: [Run],
  added: [Run],
) -> Bool {
  every run: Run {
    lists(after, run) == (added.has(run) or (lists(before, run) and not removed.has(run)))
  }
}

spec fn are_exchanged(
  before: Map<Tag, Entry>,
  after: Map<Tag, Entry>,
  removed: [Entry],
  added: [Entry],
) -> Bool {
  every id: Tag {
    if has_id(added, id) {
      after.get(id) is some(entry) and entry.record.id == id and added.has(entry)
    } else if has_id(removed, id) {
      not after.has(id)
    } else {
      after.get(id) == before.get(id)
    }
  }
}

spec fn is_applied(
  before: Catalog,
  after: Catalog,
  removed: Difference,
  added: Difference,
) -> Bool {
  are_exchanged(before.entries, after.entries, removed.entries, added.entries)
    and are_listed(before.runs, after.runs, removed.runs, added.runs)
    and after.used.size == before.used.size
    and every block in 0..after.used.size {
      after.used.has(block)
        == (any_covers(added.runs, block)
          or (before.used.has(block) and not any_covers(removed.runs, block)))
    }
}

proof fn ids_stay_unique(
  catalog: Catalog,
  fresh: Map<Region, Ledger>,
  removed: Difference,
  added: Difference,
) {
  spec after = overlaid(catalog.ledgers, fresh)

  require catalog.is_indexed(),
    has_ids_once(fresh),
    lacks(catalog.ledgers, after, removed),
    lacks(after, catalog.ledgers, added)
  require every entry in added.entries {
    if catalog.entries.has(entry.record.id) { has_id(removed.entries, entry.record.id) }
  }

  claim has_unique_ids(after) and has_unique_ids(catalog.ledgers)
}

// Two runs of one set of ledgers never share a block.
proof fn runs_are_apart(ledgers: [Ledger], shape: Geometry, first: Run, second: Run, block: Int) {
  require all_belong(ledgers, shape), has_run(ledgers, first), has_run(ledgers, second)
  require covers(first, block), covers(second, block)
  claim first == second
}

proof fn applying_indexes(
  before: Catalog,
  after: Catalog,
  from: [Ledger],
  to: [Ledger],
  removed: Difference,
  added: Difference,
) {
  require before.indexes(from), is_applied(before, after, removed, added)
  require lacks(from, to, removed), lacks(to, from, added)
  require all_belong(from, before.shape), has_unique_ids(to)
  claim after.indexes_records(to)
  claim after.indexes_runs(to)
  claim after.indexes_blocks(to)

  prove every block in 0..after.used.size {
    every run: Run {
      if has_run(from, run) and has_run(to, run) and covers(run, block) {
        not any_covers(removed.runs, block)
      }
    }
  } by {
    prove every other in removed.runs {
      if covers(other, block) { other == run }
    } by {
      runs_are_apart(from, before.shape, run, other, block)
    }
  }
}

spec fn is_same_but_for(updates: [Update], first: Ledger, second: Ledger) -> Bool {
  (every record: Record {
    is_named(updates, record.id) or first.records.has(record) == second.records.has(record)
  })
    and every run: Run {
      is_named(updates, run.file) or first.runs.has(run) == second.runs.has(run)
    }
}

// Whether the ledgers have nothing of any other file.
spec fn is_only_of(updates: [Update], fresh: Map<Region, Ledger>) -> Bool {
  every _, ledger in fresh {
    (every record in ledger.records { is_named(updates, record.id) })
      and every run in ledger.runs { is_named(updates, run.file) }
  }
}

spec fn has_new_records(fresh: Map<Region, Ledger>, updates: [Update]) -> Bool {
  every update in updates {
    if update is :put(record, _) {
      any region: Region { is_in(fresh, Entry { record, region }) }
    }
  }
}

proof fn plan_is_followed(
  before: Catalog,
  after: Catalog,
  fresh: Map<Region, Ledger>,
  updates: [Update],
) {
  require before.is_indexed(), after.is_indexed(), has_new_records(fresh, updates)
  require every region: Region {
    after.ledgers.get(region) == (fresh.get(region) else before.ledgers.get(region))
  }

  require every region, ledger in fresh {
    region < before.ledgers.size and is_same_but_for(updates, ledger, before.ledgers[region])
  }

  claim after.is_updated(before, updates)

  prove every entry: Entry {
    is_named(updates, entry.record.id)
      or has_entry(after.ledgers, entry) == has_entry(before.ledgers, entry)
  }

  prove every run: Run {
    is_named(updates, run.file) or has_run(after.ledgers, run) == has_run(before.ledgers, run)
  }
}

// Catalogs that have the same ledgers have the same records.
pub proof fn records_follow_ledgers(first: Catalog, second: Catalog) {
  require first.is_indexed(), second.is_indexed(), first.ledgers == second.ledgers
  claim first.has_records_of(second)
}

// Whether the ids are those of the entries that are files, of versions that the catalog lacks.
spec fn are_edits(catalog: Catalog, entries: [Entry], ids: Set<Tag>) -> Bool {
  every id: Tag {
    ids.has(id) == any entry in entries {
      entry.record.id == id
        and entry.record.kind == :file
        and catalog.file(id)?.version != entry.record.version
    }
  }
}

proof fn edits_are_added(
  before: Catalog,
  after: Catalog,
  ledgers: [Ledger],
  added: Difference,
  edited: Set<Tag>,
) {
  require before.is_indexed(), after.indexes_records(ledgers), lacks(ledgers, before.ledgers, added)
  require are_edits(before, added.entries, edited)
  claim after.are_edited_since(before, edited)
}
