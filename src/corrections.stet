// What `c` does to the reports. A *run* is a series of corrections to one person, with no other
// reading that counts for them in between.
part of reports

// `typed` has just been taken for the person, in place of `named`, which the box named as it
// opened.
pub data Correction { name: Text, named: Reading, typed: Reading }

// The report is the one that's named, or one that stood because the named reading repeated it.
fn Correction.is_about(self, report: Report) -> Bool {
  report.name == @name
    and report.status() is :counted
    and (report.reading == @named or report.repeated_by == @named)
}

// Returns true if the typed figure is a repeat of a reading that stands.
pub fn Inbox.correct(edit self, correction: Correction, drill: Drill, rules: Rules) -> Bool {
  spec name = correction.name
  spec named = correction.named
  spec typed = correction.typed
  claim every key, _ in @reports { (old @reports).has(key) }
  claim every key, report in old @reports {
    @reports.get(key) == report
      or correction.is_about(report)
      or (report.name == name and report.status() is :replaced(_))
  }

  claim every key, report in old @reports {
    if report.status() is not :counted and @reports.get(key)?.status() == :counted {
      report.reading.pressure == typed.pressure
    }
  }

  claim if @counts(name, named) { named.pressure == typed.pressure }
  claim if (old self).counts(name, typed) { @counts(name, typed) }

  // The basis is found in between, since a slip that still counted could hide it.
  @replace_other_figures(correction)
  @settle_repeats(correction, @basis_of(correction.name, drill, rules))
}

// Replaces the readings that the correction is about, if they have another figure. If the run has
// come back to a figure, it puts back the readings that had it, as if there had been no slip.
fn Inbox.replace_other_figures(edit self, correction: Correction) {
  spec name = correction.name
  spec figure = correction.typed.pressure
  claim every key, _ in @reports { (old @reports).has(key) }
  claim every key, report in old @reports {
    @reports.get(key) == report
      or correction.is_about(report)
      or (report.name == name and report.status() is :replaced(_))
  }

  claim every key, report in old @reports {
    if report.status() is not :counted and @reports.get(key)?.status() == :counted {
      report.reading.pressure == figure
    }
  }

  claim if @counts(name, correction.named) { correction.named.pressure == figure }
  claim every same: Reading {
    if same.pressure == figure and (old self).counts(name, same) { @counts(name, same) }
  }

  run_ends = @open_run_ends(correction)
  for _, edit report in @reports {
    is_in_run = report.status() is :replaced(latest)
      and report.name == correction.name
      and run_ends.has(latest)
    if not is_in_run and not correction.is_about(report) { continue }
    if report.reading.pressure != correction.typed.pressure {
      report.set_status(:replaced(correction.typed))
    } else if is_in_run {
      // The correction is now about this one too, so settle_repeats decides whether it stands.
      report.set_status(:counted)
      report.repeated_by = correction.named
    }
  }
}

// Returns the person's last reading that counts, and those after it that don't. A run whose latest
// reading is one of these is still going on.
fn Inbox.open_run_ends(self, correction: Correction) -> List<Reading> {
  var ends = List<Reading>()
  for _, report in @reports {
    if report.name != correction.name { continue }

    // The typed reading is in the inbox already, and goes on with the run rather than ending it.
    // But the same figure in the same second is the named reading, which may be the run's latest.
    if report.reading == correction.typed and correction.typed != correction.named { continue }

    // A reading that counts has ended every run before it.
    if report.status() is :counted { ends.clear() }
    ends.push(report.reading)
  }

  ends
}

// Returns the reading that a person's air is projected from on their last trip. They needn't be
// inside, since someone who is out can be put back.
fn Inbox.basis_of(self, name: Str, drill: Drill, rules: Rules) -> Reading? {
  index = try drill.trips.find_last_where(trip => trip.name == name)
  by_name = @readings()
  evidence.gather(TripLog.new(drill, index, by_name), none, rules).basis()
}

// The readings that the correction is still about have the typed figure. They're withdrawn for
// good, but `basis` stands, or a stuck gauge would gain time whenever it was read again. Returns
// true if it stands for that reason.
fn Inbox.settle_repeats(edit self, correction: Correction, basis: Reading?) -> Bool {
  spec name = correction.name
  spec named = correction.named
  spec typed = correction.typed
  claim every key, _ in @reports { (old @reports).has(key) }
  claim every key, report in old @reports {
    @reports.get(key) == report or correction.is_about(report)
  }

  claim if @counts(name, named) {
    named == typed or (named == basis and named.pressure == typed.pressure)
  }

  claim if (old self).counts(name, typed) { @counts(name, typed) }
  claim if basis is some(first) and first.pressure == typed.pressure {
    @counts(name, first) == (old self).counts(name, first)
  }

  var stands = false
  for _, edit report in @reports {
    // The same figure in the same second is the same report.
    if not correction.is_about(report) or report.reading == correction.typed { continue }
    if report.reading == basis and report.reading.pressure == correction.typed.pressure {
      (report.repeated_by, stands) = (correction.typed, true)
    } else {
      report.set_status(:voided)
      report.repeated_by = none
    }
  }

  stands
}
