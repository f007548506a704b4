// How a rule's verdict changes when it gives way to another rule.

part of fieldrules

// For the name of each rule that gives way, the name of the rule that it gives way to.
type GivingWay = Map<Text, Text>

// Takes the verdict that each rule gets on its own, and changes those of the rules that give way.
fn RuleSet.give_way(self, edit verdicts: Map<Text, Verdict>, entries: Entries) {
  proved require fit_their_kinds(entries, @form)
  proved require every name, rule in @rules {
    verdicts.get(name) is some(verdict) and is_verdict_of(verdict, rule, entries)
  }

  spec usual = old verdicts

  claim never panics except ["deep recursion"]
  claim terminates
  claim every name: Text {
    @gives_way.has(name) or verdicts.get(name) == usual.get(name)
  }

  claim every name, other in @gives_way {
    @rules[other].finding(entries) returns _
      and usual[name].giving_way_to(@rules[other].finding(entries)) returns _
      and verdicts.get(name) == usual[name].giving_way_to(@rules[other].finding(entries))
  }

  claim every name, other in @gives_way {
    verdicts.get(name) is some(verdict)
      and is_verdict_giving_way(verdict, @rules[name], @rules[other], entries)
  }

  // However many rules give way to one, its finding is worked out once.
  var findings = Map<Text, Finding>()
  for name, other in @gives_way {
    invariant every each, finding in findings {
      @rules.has(each)
        and @rules[each].finding(entries) returns _
        and finding == @rules[each].finding(entries)
    }

    invariant every each: Text {
      if @gives_way.get(each) is some(its_other) and not _rest.has(each) {
        findings.has(its_other)
          and usual[each].giving_way_to(findings[its_other]) returns _
          and verdicts.get(each) == usual[each].giving_way_to(findings[its_other])
      } else {
        verdicts.get(each) == usual.get(each)
      }
    }

    proof well_formed_can_be_evaluated(@rules[other].violation, @form, entries)
    if not findings.has(other) { findings[other] = @rules[other].finding(entries) }
    verdicts[name] = verdicts[name].giving_way_to(findings[other])
  }
}

// Turns the verdict that a rule gets on its own into the one that it gets by giving way.
fn Verdict.giving_way_to(self, other: Finding) -> Verdict {
  match (self, other.is_broken) {
    (_, :yes) => :passed
    // A failure has to survive every correction, and one might make the other rule fail.
    (:failed(_), :unknown) => :undecided(other.grounds)
    // Its own fields aren't enough, since it only fails while the other rule passes.
    (:failed(fields), :no) => :failed(without_repeats(fields + other.grounds))
    else => self
  }
}
