// Writes an outcome for people to read: first the secretary's pages, then each family's request.
import printf
import ./alternatives { Alternative }
import ./changes { Change }
import ./clearance { Outcome }
import ./conditions { Condition }
import ./decision { Ask, Entry, Source, Status }
import ./mending { ToMend }
import ./notices { Notice }
import ./plans { Activity, Trip }
import ./requests { FellShort, Request }
import ./rosters { Roster }

// `outcome` has to be the one for this trip.
pub fn text(trip: Trip, outcome: Outcome) -> Text {
  var page = Page {}
  page.line("{trip.name}, as planned in {trip.current.id} of {trip.current.issued}")
  page.add_papers_to_mend(outcome.to_mend)
  for roster in outcome.rosters { page.add_roster(roster) }
  page.add_alternatives(outcome.alternatives)
  page.add_notices(outcome.notices)
  for request in outcome.requests { page.add_request(trip, request) }
  page.text
}

type Page { text: Text = "" }

// Control characters are replaced, or else a name with a line break could forge a roster's line.
fn Page.line(edit self, line: Str) { @text.add("{printf.replace_control_chars(line)}\n") }

fn Page.heading(edit self, title: Str) {
  @line("")
  @line(title)
}

fn Page.add_papers_to_mend(edit self, all: [ToMend]) {
  if not all.is_empty() { @heading("PAPERS TO MEND") }
  for mistake in all { @line("  {mistake.message}") }
}

fn Page.add_roster(edit self, roster: Roster) {
  cleared = roster.entries.count(entry => entry.status is :cleared(_))
  @heading("ROSTER for {describe(roster.activity)}")
  @line("  {cleared} of {roster.entries.size} cleared")
  for entry in roster.entries {
    (label, reason) = explain(entry.status)
    @line("  {label.pad_end(8)}  {entry.pupil}: {reason}{list_conditions(entry)}")
  }
}

fn Page.add_alternatives(edit self, alternatives: [Alternative]) {
  @heading("NEEDING AN ALTERNATIVE")
  if alternatives.is_empty() { @line("  nobody") }
  for needed in alternatives {
    var parts = List<Text>()
    if not needed.refused.is_empty() { parts.push(needed.refused.join(", ")) }
    if not needed.awaiting.is_empty() {
      parts.push("{needed.awaiting.join(", ")} unless an answer comes")
    }

    @line("  {needed.pupil}: {parts.join("; ")}")
  }
}

fn Page.add_notices(edit self, all: [Notice]) {
  if not all.is_empty() { @heading("ANSWERS THAT HAD NO EFFECT") }
  for notice in all {
    why = match notice.why {
      :refused_without_authority(ignored) =>
        "says no to {ignored.activities.join(", ")}, but its signer had no authority"
      :refused_dropped_activity(gone) => "says no to {gone.activity}, which has left the plan"
      :conditions_on_dropped_activity(gone) =>
        "sets conditions on {gone.activity}, which has left the plan"
      :ended_before_new_date(ignored) =>
        "covered {ignored.activities.join(", ")} in an earlier plan, but ends before the new date"
      :withdrew_without_right => "withdraws a refusal, which only its signer may do, with authority"
    }

    @line("  {notice.pupil}: {cite(notice.source)} {why}")
  }
}

// This goes home, so it names only those who may sign now, and never a former carer.
fn Page.add_request(edit self, trip: Trip, request: Request) {
  @heading("REQUEST to family {request.family}")
  @line("  Please answer yes or no for {trip.name}, as planned in {trip.current.id}.")
  for question in request.questions {
    activity = trip.current.activity(question.activity)
      else panic("a question is about an activity in the current plan")
    @line("  May {question.pupil} take part in {describe(activity)}?")
    for paper in question.not_enough {
      opening = "    The paper signed on {paper.source.signed}"
      if paper.why is :unmet(unmet) and not unmet.changes.is_empty() {
        @line("{opening} {outdated(unmet.changes)}.")
      }

      @line("{opening} {fault(paper)}.")
    }

    if question.has_earlier_refusal {
      @line("    An earlier refusal is on file, so this needs a new slip.")
    }

    @line("    This {needs(question.ask)}.")
  }
}

fn describe(activity: Activity) -> Text {
  details = activity.details.map((name, value) => "; {name}: {value}").join("")
  "{activity.id} on {activity.date} ({activity.kinds.join(", ")}{details})"
}

fn explain(status: Status) -> (Text, Text) {
  match status {
    :cleared(cleared) => ("cleared", cite_all(cleared.by))
    :refused(refused) if refused.despite.is_empty() => ("REFUSED", cite_all(refused.by))
    :refused(refused) => ("REFUSED", "{cite_all(refused.by)}, despite {cite_all(refused.despite)}")
    :awaiting(waiting) if waiting.earlier_refusals.is_empty() => ("AWAITING", needs(waiting.ask))
    :awaiting(waiting) => (
      "AWAITING",
      "{needs(waiting.ask)}, after a former carer's no in {cite_all(waiting.earlier_refusals)}",
    )
  }
}

fn list_conditions(entry: Entry) -> Text {
  var listed = ""
  for terms in entry.conditions {
    parts = if entry.status is :cleared(_) {
      terms.only_if.map(describe_condition)
    } else {
      terms.only_if.map(describe_unmet)
    }

    listed.add("; {cite(terms.source)} {only_if(parts)}")
  }

  listed
}

fn cite(source: Source) -> Text { "{source.paper} ({source.signer}, {source.signed})" }

fn cite_all(sources: [Source]) -> Text { sources.map(cite).join(" and ") }

fn needs(ask: Ask) -> Text {
  match ask {
    :any_of([]) => "needs an authorized signer, and nobody on record may consent to this today"
    :any_of(names) => "needs an answer from {names.join(" or ")}"
    :each_of(names) => "needs an answer from {names.join(" and ")}"
  }
}

fn fault(paper: FellShort) -> Text {
  match paper.why {
    :not_authorized => "isn't from someone who could consent to this"
    :not_told => "was for a plan that didn't include this"
    :left_blank => "doesn't say yes to this"
    :outdated(since) => outdated(since.changes)
    :needs_slip => "is a yearly consent, and the school needs a slip for this"
    :other_kinds => "is a yearly consent that doesn't cover all that this involves"
    :other_dates => "is a yearly consent that doesn't cover this date"
    :narrowed => "is a yearly consent that its signer has narrowed, so it doesn't cover this"
    :unmet(unmet) => {
      var parts = unmet.conditions.map(describe_unmet)
      if paper.has_withheld_condition { parts.push("a condition is met that isn't repeated here") }
      only_if(parts)
    }
  }
}

fn outdated(since: [Change]) -> Text {
  "was for an earlier plan: {since.map(describe_change).join("; ")}"
}

fn describe_change(change: Change) -> Text {
  match change {
    :moved(date) => "the date was {date.was} and is now {date.now}"
    :new_kind(added) => "it now involves {added.kind}"
    :detail(detail) => "{detail.name} was {stated(detail.was)} and is now {stated(detail.now)}"
  }
}

fn only_if(parts: [Text]) -> Text { "says yes only if {parts.join(" and ")}" }

fn describe_condition(condition: Condition) -> Text {
  "{condition.detail} is " + match condition.limit {
    :at_most(ceiling) => "at most {ceiling}"
    :by(latest) => "by {latest.text().trim_suffix(":00")}"
    :exactly(value) => stated(value)
  }
}

fn describe_unmet(condition: Condition) -> Text {
  "{describe_condition(condition)} (now {stated(condition.now)})"
}

fn stated(value: Str?) -> Text {
  if value is some(given) { "\"{given}\"" } else { "not stated" }
}
