// Compares whole histories with a model that follows each field on its own, and renews its
// agreement a year at a time. The model shares no logic with the library.
import random
import time { Date }
import ./breach { Breach }
import ./helpers { date }
import ./history { Mistake }
import ./printout
import ./register { Register }
import ./standing { ParcelStanding }
import ./terms_list

// The terms, and the size of every field. Areas are in thousandths of an acre.
data Board {
  field: Int = 10_000,
  years: Int = 10,
  notice_days: Int = 90,
  minimum: Int = 40_000,
  per_site: Int = 40_000,  // At least a field, so that none has two house sites.
  months: Int = 12,
}

fn one_of(edit rng: random.Rng, choices: [Int]) -> Int { choices[rng.below(choices.size)] }

// The sizes are a whole number of fields, or miss one by a thousandth of an acre.
fn Board.draw(edit rng: random.Rng, field: Int) -> Board {
  Board {
    field,
    years: one_of(edit rng, [1, 2, 5, 20]),
    notice_days: one_of(edit rng, [0, 1, 90, 365, 800]),
    minimum: field * (1 + rng.below(5)) + one_of(edit rng, [-1, 0, 1]),
    per_site: max(field, field * (1 + rng.below(5)) + one_of(edit rng, [-1, 0, 1])),
    months: one_of(edit rng, [1, 12, 30, 120]),
  }
}

fn number(area: Int) -> Text {
  var text = "{area / 1000}.{(area % 1000).zero_pad(3)}"
  while text.ends_with("0") { _ = text.pop() }
  text.trim_suffix(".")
}

fn acreage(area: Int) -> Text {
  if area == 1000 { "1 acre" } else { "{number(area)} acres" }
}

fn Board.terms(self) -> Text {
  """
    term: {@years} years
    exit notice: {@notice_days} days
    minimum size: {acreage(@minimum)}
    land per house site: {acreage(@per_site)}
    farming report every: {@months} months

    """
}

data Field {
  board: Board,  // As it stood when the field was last enrolled.
  parcel: Text,
  agreement: Text? = none,
  start: Date,
  years: Int = 0,  // How long the agreement runs from its start, as renewed so far.
  notice: Date? = none,
  reported: Date,
  has_site: Bool = false,
}

fn years_after(day: Date, years: Int) -> Date { day.plus_months(12 * years) else panic("in range") }

// Makes the renewals that fall due by `day`. A notice stops those that it's in time for.
fn Field.renew_until(edit self, day: Date) {
  loop {
    anniversary = years_after(@start, @years - @board.years + 1)
    if anniversary > day { return }
    if @notice is some(given) and time.days_between(given, anniversary) >= @board.notice_days {
      return
    }

    @years += 1
  }
}

// The renewals are counted again, since with no notice period, a notice stops that day's too.
fn Field.give_notice(edit self, day: Date) {
  @notice = day
  @years = @board.years
  @renew_until(day)
}

fn Field.renews(self) -> Bool { @agreement is not none and @notice is none }

fn Field.is_protected(self, day: Date) -> Bool {
  @agreement is not none and day < years_after(@start, @years)
}

fn Field.has_lapsed(self, day: Date) -> Bool { @agreement is not none and not @is_protected(day) }

fn Field.report_due(self) -> Date { @reported.plus_months(@board.months) else panic("in range") }

fn Field.end_if_noticed(self, day: Date) -> Date {
  var later = copy self
  later.give_notice(day)
  later.renew_until(years_after(day, 4))
  years_after(@start, later.years)
}

fn Field.needs_report(self, day: Date) -> Bool {
  if not @is_protected(day) { return false }
  given = @notice else return true
  @report_due() < @end_if_noticed(given)
}

fn Field.label(self) -> Text {
  agreement = @agreement else return "open"
  given = @notice else return agreement
  "{agreement}/{@end_if_noticed(given).year}"
}

fn Field.protection(self, day: Date) -> Text {
  if @agreement is none { return "not enrolled" }
  given = @notice else return "renews yearly; notice now would end it on {@end_if_noticed(day)}"
  tense = if @is_protected(day) { "ends" } else { "ended" }
  "protection {tense} on {@end_if_noticed(given)}"
}

// What a breach is for.
type Fault = division(minimum: Int) | house(portion: Text) | farming

table Fault.kind(self) -> Str {
  :division(_) => "division"
  :house(_)    => "house"
  :farming     => "farming"
}

data ModelBreach { entry: Int, day: Date, parcel: Text, fault: Fault }

// A `resolve` that names one of these by its date closes the other too.
fn ModelBreach.is_like(self, other: ModelBreach) -> Bool {
  @fault.kind() == other.fault.kind() and @day == other.day
}

fn ModelBreach.line(self) -> Text {
  "BREACH ({@fault.kind()}): " + match @fault {
    :division(minimum) =>
      "a division on {@day} left {@parcel} with less than {acreage(minimum)} protected"
    :house(portion) => "a house was permitted on {@parcel} on {@day} with no site left on {portion}"
    :farming => "a report on {@day} said that {@parcel} wasn't being farmed"
  }
}

// An entry, and how the reason begins if it should be refused.
data Attempt { entry: Text, refusal: Text? = none }

data Model {
  rng: random.Rng,
  first_board: Board,
  board: Board,  // As amended so far.
  day: Date = date("2000-02-29"),
  fields: List<Field> = [],
  owners: Map<Text, Text> = Map(),
  breaches: Map<Text, Set<ModelBreach>> = Map(),  // Each parcel's unresolved ones.
  flagged: List<ModelBreach> = [],  // Every breach so far, resolved or not.
  retired: List<Text> = [],  // The parcels that a division or a merger has done away with.
  lines: List<Text> = [],  // Just the valid entries.
  attempts: List<Attempt> = [],
}

fn Model.new(rng: random.Rng, board: Board) -> Model { Model { rng, first_board: board, board } }

fn Model.write(edit self, entry: Str) {
  @lines.push("{@day} {entry}")
  @attempts.push(Attempt { entry: "{@day} {entry}" })
}

fn Model.in_parcel(self, parcel: Str) -> List<Int> {
  List.filled_by(@fields.size, at => at).filter(at => @fields[at].parcel == parcel)
}

fn Model.acres(self, fields: Int) -> Text { acreage(@board.field * fields) }

fn Model.portions(self, fields: [Int]) -> Map<Text, List<Int>> {
  fields.group_by(at => @fields[at].label())
}

// Picks some of these fields that are all in one portion, and also returns the rest of that
// portion.
fn Model.pick_tract(edit self, fields: [Int]) -> (List<Int>, List<Int>) {
  portions = @portions(fields).values()
  var tract = copy portions[@rng.below(portions.size)]
  rest = tract.split_off(1 + @rng.below(tract.size))
  (tract, rest)
}

// Names a field's portion, as in " of A1", but sometimes leaves that out if it's the only one.
fn Model.name_portion(edit self, word: Str, at: Int) -> Text {
  is_only = @portions(@in_parcel(@fields[at].parcel)).size == 1
  if is_only and @rng.below(2) == 0 { "" } else { " {word} {@fields[at].label()}" }
}

fn Model.tract(edit self, fields: [Int]) -> Text {
  portion = @name_portion("of", fields[0])
  "{@acres(fields.size)}{portion}"
}

fn Model.sites(self, fields: [Int]) -> Int { fields.count(at => @fields[at].has_site) }

// Pools the tracts' house sites, and hands each to the first tract that's furthest short of its
// share.
fn Model.share_sites(edit self, tracts: [List<Int>]) {
  fields = tracts.flat_map(tract => copy tract)
  pool = @sites(fields)
  for at in fields { @fields[at].has_site = false }
  for _ in 0..pool {
    neediest = tracts.min_by(tract => @sites(tract) * fields.size - pool * tract.size)
      else panic("there's a tract")
    given = @sites(neediest)
    @fields[neediest[given]].has_site = true
  }
}

fn Model.protected_fields(self, parcel: Str) -> Int {
  @in_parcel(parcel).count(at => @fields[at].is_protected(@day))
}

fn Model.enrolled_fields(self, parcel: Str) -> Int {
  @in_parcel(parcel).count(at => @fields[at].agreement is not none)
}

fn Model.flag(edit self, parcel: Str, fault: Fault) {
  breach = ModelBreach { entry: @lines.size, day: @day, parcel, fault }
  @breaches[parcel].add(breach)
  @flagged.push(breach)
}

fn Model.retire(edit self, parcel: Str) {
  _ = @owners.swap_remove(parcel)
  _ = @breaches.swap_remove(parcel)
  @retired.push(parcel)
}

fn Model.amend(edit self) {
  drawn = Board.draw(edit @rng, @board.field)
  term = @rng.below(5)
  match term {
    0 => @board.years = drawn.years
    1 => @board.notice_days = drawn.notice_days
    2 => @board.minimum = drawn.minimum
    3 => @board.per_site = drawn.per_site
    else => @board.months = drawn.months
  }

  @write("amend {drawn.terms().lines()[term]}")
}

fn Model.add(edit self) {
  parcel = "p{@lines.size}"
  size = 1 + @rng.below(16)
  @fields.grow_by(size, Field { board: @board, parcel, start: @day, reported: @day })
  @owners[parcel] = "Ada"
  @breaches[parcel] = Set()
  @write("add {parcel}: {@acres(size)} owned by Ada")
}

fn Model.enroll(edit self, parcel: Str) {
  var free = @in_parcel(parcel).filter(at => not @fields[at].is_protected(@day))
  if free.is_empty() { return }
  agreement = "A{@lines.size}"
  if @rng.below(2) == 0 {
    @write("enroll {parcel} as {agreement}")
  } else {
    free = @pick_tract(free).0
    tract = @tract(free)
    @write("enroll {parcel} as {agreement}: {tract}")
  }

  for index, at in free {
    @fields[at] = Field {
      board: @board,
      parcel,
      agreement,
      start: @day,
      years: @board.years,
      reported: @day,
      has_site: @board.field * (index + 1) % @board.per_site < @board.field,
    }
  }
}

fn Model.give_notice(edit self, parcel: Str) {
  var named = @in_parcel(parcel).filter(at => @fields[at].renews())
  if named.is_empty() { return }
  if @rng.below(2) == 0 {
    @write("notice {parcel}")
  } else {
    (picked, rest) = @pick_tract(named)
    named = picked
    tract = @tract(named)
    if @rng.below(2) == 0 {
      @write("notice {parcel}: {tract} with {@sites(named)} sites")
    } else {
      @write("notice {parcel}: {tract}")
      @share_sites([named, rest])
    }
  }

  for at in named { @fields[at].give_notice(@day) }
}

// Cuts each piece's land into tracts of one portion, and lists them in any order.
fn Model.draw_tracts(edit self, pieces: Map<Text, List<Int>>) -> List<(Text, List<Int>)> {
  var tracts = List<(Text, List<Int>)>()
  for piece, given in pieces {
    for _, part in @portions(given) {
      for tract in part.chunks(1 + @rng.below(part.size)) { tracts.push((piece, copy tract)) }
    }
  }

  @rng.shuffle(edit tracts)
  tracts
}

// A deed can state any number of house sites for land whose protection has ended.
fn Model.sites_to_state(edit self, tract: [Int]) -> Int {
  if not @fields[tract[0]].has_lapsed(@day) { return @sites(tract) }
  one_of(edit @rng, [0, 1, 2, 5, 1000, Size.largest(), Int.max_value()])
}

fn Model.divide(edit self, parcel: Str) {
  fields = @in_parcel(parcel)
  names: List<Text> = [parcel, "p{@lines.size}a", "p{@lines.size}b"]
  var pieces = Map<Text, List<Int>>()
  for at in fields { pieces.get_or_insert(names[@rng.below(3)], []).push(at) }
  if pieces.size < 2 { return }

  var shares = List<Text>()
  var unstated = Map<Text, Map<Text, List<Int>>>()  // Fields, by portion and then by piece.
  for (piece, part) in @draw_tracts(pieces) {
    tract = @tract(part)
    if @rng.below(3) == 0 {
      sites = @sites_to_state(part)
      shares.push("{piece} gets {tract} with {sites} sites")
    } else {
      shares.push("{piece} gets {tract}")
      unstated.get_or_insert(@fields[part[0]].label(), Map()).get_or_insert(piece, []).extend(part)
    }
  }

  for _, by_piece in unstated { @share_sites(by_piece.values()) }
  @write("divide {parcel}: {shares.join(", ")}")
  owner = @owners[parcel]
  inherited = @breaches[parcel]
  if not pieces.has(parcel) { @retire(parcel) }
  for piece, given in pieces {
    for at in given { @fields[at].parcel = piece }
  }

  for piece, _ in pieces {
    @owners[piece] = owner
    @breaches[piece] = if @enrolled_fields(piece) > 0 { inherited } else { Set() }
    @check_size(piece)
  }
}

fn Model.check_size(edit self, piece: Str) {
  protected = @in_parcel(piece).filter(at => @fields[at].is_protected(@day))
  minimum = protected.map(at => @fields[at].board.minimum).max() else return
  if @board.field * protected.size < minimum { @flag(piece, :division(minimum)) }
}

fn Model.move(edit self, parcel: Str, neighbor: Str) {
  fields = @in_parcel(parcel)
  (strip, rest) = @pick_tract(fields)
  if parcel == neighbor or strip.size == fields.size { return }
  tract = @tract(strip)
  if @rng.below(2) == 0 {
    sites = @sites_to_state(strip)
    @write("move {parcel} to {neighbor}: {tract} with {sites} sites")
  } else {
    @write("move {parcel} to {neighbor}: {tract}")
    @share_sites([strip, rest])
  }

  had_protected = @protected_fields(parcel) > 0
  had_enrolled = @enrolled_fields(parcel) > 0
  for at in strip { @fields[at].parcel = neighbor }
  if (had_protected and @protected_fields(parcel) == 0)
      or (had_enrolled and @enrolled_fields(parcel) == 0) {
    @breaches[neighbor] = @breaches[neighbor].union(@breaches[parcel])
  }

  if @enrolled_fields(parcel) == 0 { @breaches[parcel] = Set() }
  @check_size(parcel)
  if @fields[strip[0]].is_protected(@day) { @check_size(neighbor) }
}

fn Model.merge(edit self, parcel: Str, other: Str) {
  if parcel == other or @owners[parcel] != @owners[other] { return }
  for edit field in @fields {
    if field.parcel == other { field.parcel = parcel }
  }

  @breaches[parcel] = @breaches[parcel].union(@breaches[other])
  @retire(other)
  @write("merge {other} {parcel} into {parcel}")
}

fn Model.permit(edit self, parcel: Str) {
  fields = @in_parcel(parcel)
  chosen = fields[@rng.below(fields.size)]
  portion = @name_portion("on", chosen)
  @write("permit {parcel}{portion}")
  plot = @fields[chosen]
  if not plot.is_protected(@day) { return }
  match fields.first_where(at => @fields[at].has_site and @fields[at].label() == plot.label()) {
    some(at) => @fields[at].has_site = false
    none => @flag(parcel, :house(plot.label()))
  }
}

fn Model.report(edit self, parcel: Str) {
  use = if @rng.below(4) == 0 { "idle" } else { "farmed" }
  @write("report {parcel} {use}")
  for at in @in_parcel(parcel) { @fields[at].reported = @day }
  if use == "idle" and @protected_fields(parcel) > 0 { @flag(parcel, :farming) }
}

fn Model.resolve(edit self, parcel: Str) {
  breaches = @breaches[parcel].keys()
  chosen = @rng.choice(breaches) else return
  kind = chosen.fault.kind()
  if @rng.below(3) == 0 {
    @breaches[parcel].retain(breach => breach.fault.kind() != kind)
    @write("resolve {parcel} {kind}")
  } else {
    @breaches[parcel].retain(breach => not breach.is_like(chosen))
    @write("resolve {parcel} {kind} of {chosen.day}")
  }
}

// Each of these lists entries that should be refused, with their reasons.
fn Model.bad_names(self, parcel: Str) -> List<(Text, Text)> {
  gone = @retired.last() else "nowhere"
  var bad: List<(Text, Text)> = [
    ("sell {gone} to Bo", "there's no parcel {gone} "),
    ("report {gone} idle", "there's no parcel {gone} "),
    ("merge {parcel} {gone} into x", "there's no parcel {gone} "),
    ("add {parcel}: 1 acre owned by Bo", "there's already a parcel {parcel}"),
    ("add x: 40000000000 acres owned by Bo", "the parcels add up to more land"),
    ("enroll {parcel} as open", "an agreement can't be called open"),
    ("permit {parcel} on X", "the parcel has no portion X,"),
    ("merge {parcel} into x", "that takes at least two parcels"),
    ("merge {parcel} {parcel} into x", "parcel {parcel} is named twice"),
  ]
  if @portions(@in_parcel(parcel)).size > 1 {
    bad.push(("permit {parcel}", "say which portion is meant"))
    bad.push(("notice {parcel}: 0.001 acres", "say which portion is meant"))
  }

  if @fields.filter_map(field => field.agreement).first() is some(used) {
    bad.push(("enroll {parcel} as {used}", "there's already an agreement {used}"))
  }

  own = @breaches[parcel]
  for kind in ["division", "house", "farming"] {
    if own.any(breach => breach.fault.kind() == kind) { continue }
    bad.push(("resolve {parcel} {kind}", "the parcel has no open {kind} breach"))
  }

  if @flagged.last_where(past => not own.any(breach => breach.is_like(past))) is some(other) {
    kind = other.fault.kind()
    reason = "the parcel has no open {kind} breach of {other.day}"
    bad.push(("resolve {parcel} {kind} of {other.day}", reason))
  }

  bad
}

fn Model.bad_tracts(self, parcel: Str) -> List<(Text, Text)> {
  var bad = List<(Text, Text)>()
  fields = @in_parcel(parcel)
  not_renewing = "none of that land is under an agreement that still renews"
  protected = "that land is already protected"
  if not fields.any(at => @fields[at].renews()) { bad.push(("notice {parcel}", not_renewing)) }
  if @protected_fields(parcel) == fields.size { bad.push(("enroll {parcel} as X", protected)) }
  for label, portion in @portions(fields) {
    all = "{@acres(portion.size)} of {label}"
    more = "{acreage(@board.field * portion.size + 1)} of {label}"
    too_many = "portion {label} has only {@acres(portion.size)} to give"
    sites = @sites(portion)
    if @fields[portion[0]].is_protected(@day) {
      bad.push(("enroll {parcel} as X: {all}", protected))
    } else {
      bad.push(("enroll {parcel} as X: {more}", too_many))
    }

    if not @fields[portion[0]].renews() {
      bad.push(("notice {parcel}: {all}", not_renewing))
      continue
    }

    bad.push(("notice {parcel}: {more}", too_many))
    bad.push(
      ("notice {parcel}: {all} with {sites + 1} sites", "portion {label} has only {sites} house")
    )
    if sites > 0 {
      bad.push(
        ("notice {parcel}: {all} with {sites - 1} sites", "1 house site of portion {label} ")
      )
    }
  }

  bad
}

fn Model.bad_deeds(self, parcel: Str) -> List<(Text, Text)> {
  var portions = @portions(@in_parcel(parcel)).entry_list()
  last = portions.pop() else panic("a parcel has some land")
  label = last.key

  // This gives x all but a thousandth of an acre.
  var most = "divide {parcel}: "
  for portion in portions {
    most.add("x gets {@acres(portion.value.size)} of {portion.key}, ")
  }

  most.add("x gets {acreage(@board.field * last.value.size - 1)} of {label}")
  sliver = "0.001 acres of {label}"
  var bad: List<(Text, Text)> = [
    (most, "no parcel gets the last 0.001 acres of portion {label}"),
    (
      "{most}, y gets 0.002 acres of {label}",
      "portion {label} has only {@acres(last.value.size)} ",
    ),
    ("{most}, x gets {sliver}", "that takes at least two parcels"),
  ]
  sites = @sites(last.value)
  if not @fields[last.value[0]].has_lapsed(@day) {
    bad.push(
      (
        "{most} with {sites} sites, y gets {sliver} with 1 site",
        "portion {label} has only {sites} house",
      )
    )
  }

  if sites > 0 {
    bad.push(
      (
        "{most} with {sites - 1} sites, y gets {sliver} with 0 sites",
        "1 house site of portion {label} ",
      )
    )
  }

  others = @owners.keys().filter(name => name != parcel)
  bad.push(("{most}, {others[0]} gets {sliver}", "there's already a parcel {others[0]}"))
  if @owners[others[0]] != @owners[parcel] {
    bad.push(("merge {parcel} {others[0]} into x", "the owners differ"))
  } else if others.size > 1 {
    bad.push(
      ("merge {parcel} {others[0]} into {others[1]}", "there's already a parcel {others[1]}")
    )
  }

  bad
}

fn Model.bad_moves(self, parcel: Str) -> List<(Text, Text)> {
  neighbor = @owners.keys().first_where(name => name != parcel) else panic("there are two parcels")
  start = "move {parcel} to {neighbor}:"
  var bad: List<(Text, Text)> = [
    ("move nowhere to {parcel}: 0.001 acres", "there's no parcel nowhere "),
    ("{start} 0.001 acres of X", "the parcel has no portion X,"),
  ]
  portions = @portions(@in_parcel(parcel))
  if portions.size > 1 {
    bad.push(("{start} 0.001 acres", "say which portion is meant"))
  }

  for label, portion in portions {
    sliver = "0.001 acres of {label}"
    all = "{@acres(portion.size)} of {label}"
    more = "{acreage(@board.field * portion.size + 1)} of {label}"
    sites = @sites(portion)
    bad.push(("move {parcel} to nowhere: {sliver}", "there's no parcel nowhere "))
    bad.push(("move {parcel} to {parcel}: {sliver}", "parcel {parcel} is named twice"))
    bad.push(("{start} {more}", "portion {label} has only {@acres(portion.size)} to give"))
    if not @fields[portion[0]].has_lapsed(@day) {
      bad.push(
        ("{start} {sliver} with {sites + 1} sites", "portion {label} has only {sites} house")
      )
    }

    if portions.size == 1 {
      bad.push(("{start} {all}", "a move can't take the whole parcel"))
    } else if sites > 0 {
      bad.push(("{start} {all} with {sites - 1} sites", "1 house site of portion {label} "))
    }
  }

  bad
}

// Writes an entry that should be refused, and so leaves the fields as they are.
fn Model.blunder(edit self, parcel: Str) {
  bad = match @rng.below(4) {
    0 => @bad_names(parcel)
    1 => @bad_tracts(parcel)
    2 => @bad_moves(parcel)
    else => @bad_deeds(parcel)
  }

  (entry, refusal) = bad[@rng.below(bad.size)]
  @attempts.push(Attempt { entry: "{@day} {entry}", refusal })
}

fn Model.step(edit self) {
  @day = @day.plus_days(@rng.below(3) * @rng.below(200)) else panic("in range")
  for edit field in @fields {
    if field.agreement is not none { field.renew_until(@day) }
    if not field.is_protected(@day) { field.has_site = false }
  }

  parcels = @owners.keys()
  if parcels.size < 2 { return @add() }
  parcel = parcels[@rng.below(parcels.size)]
  if @rng.below(3) == 0 { @blunder(parcel) }
  if @rng.below(5) == 0 { @amend() }
  match @rng.below(14) {
    0 => @add()
    1 | 2 => @enroll(parcel)
    3 => @give_notice(parcel)
    4 => @divide(parcel)
    5 | 6 | 7 => @merge(parcel, parcels[@rng.below(parcels.size)])
    8 => @permit(parcel)
    9 => @report(parcel)
    10 => @resolve(parcel)
    11 | 12 => @move(parcel, parcels[@rng.below(parcels.size)])
    else => {
      @owners[parcel] = if @rng.below(3) == 0 { "Bo" } else { "Ada" }
      @write("sell {parcel} to {@owners[parcel]}")
    }
  }

  // Fields that share a portion go by its oldest report.
  for _, portion in List
      .filled_by(@fields.size, at => at)
      .group_by(at => (@fields[at].parcel, @fields[at].label())) {
    oldest = portion.map(at => @fields[at].reported).min() else panic("a group isn't empty")
    for at in portion { @fields[at].reported = oldest }
  }
}

fn as_modeled(breach: Breach) -> ModelBreach {
  fault: Fault = match (breach.kind, breach.minimum, breach.portion) {
    (:division, some(minimum), none) => :division(minimum.units)
    (:house, none, some(portion)) => :house(portion)
    (:farming, none, none) => :farming
    else => panic("a breach has just the details of its kind")
  }

  ModelBreach { entry: breach.entry, day: breach.date, parcel: breach.parcel, fault }
}

fn Model.breaches_in_order(self, parcel: Str) -> List<ModelBreach> {
  @breaches[parcel].keys().sorted_by(breach => (breach.entry, breach.parcel[..]))
}

fn Model.expect_parcel(self, found: ParcelStanding) {
  fields = @in_parcel(found.name).map(at => @fields[at])
  protected = fields.filter(field => field.is_protected(@day))
  expect found.owner == @owners[found.name]
  expect found.acres.units == @board.field * fields.size
  expect found.protected_acres.units == @board.field * protected.size
  expect found.sites_left == protected.count(field => field.has_site)
  expect found.portions.map(portion => (portion.label, portion.acres.units)).sorted()
    == fields
      .group_by(field => field.label())
      .map((label, group) => (label, @board.field * group.size))
      .sorted()
  expect found.breaches.map(as_modeled) == @breaches_in_order(found.name)
  expect (found.report is :overdue(_)) == protected.any(field => field.report_due() < @day)
}

fn counted(count: Int, noun: Str) -> Text {
  if count == 1 { "1 {noun}" } else { "{count} {noun}s" }
}

fn Model.summary(self, fields: [Int]) -> Text {
  protected = @board.field * fields.count(at => @fields[at].is_protected(@day))
  sites = counted(@sites(fields), "house site")
  "{@acres(fields.size)}, {number(protected)} protected, {sites} left"
}

fn Model.parcel_lines(self, parcel: Str) -> List<Text> {
  fields = @in_parcel(parcel)
  var lines: List<Text> = ["Parcel {parcel} ({@owners[parcel]}): {@summary(fields)}"]
  portions = @portions(fields)
  for label in portions.keys().sorted() {
    portion = portions[label]
    sites = counted(@sites(portion), "site")
    lines.push("{label} {@acres(portion.size)} {sites} {@fields[portion[0]].protection(@day)}")
  }

  reporting = fields.filter(at => @fields[at].needs_report(@day))
  match reporting.map(at => @fields[at].report_due()).min() {
    none => {}
    some(due) if due < @day => lines.push("OVERDUE: a farming report was due by {due}")
    some(due) => lines.push("Next farming report due by {due}")
  }

  lines + @breaches_in_order(parcel).map(breach => breach.line())
}

// Compares every word that the board reads, but not the spacing.
fn Model.expect_printout(self, found: standing.Standing, only_attention: Bool) {
  var expected: List<Text> = ["Standing on {@day}", ""], troubled = 0
  for parcel in @owners.keys().sorted() {
    lines = @parcel_lines(parcel)
    is_troubled = lines.any(line => line.starts_with("OVERDUE") or line.starts_with("BREACH"))
    if is_troubled { troubled += 1 }
    if is_troubled or not only_attention { expected += lines + [""] }
  }

  county = @summary(List.filled_by(@fields.size, at => at))
  expected += ["{counted(@owners.size, "parcel")}: {county}", "Needing attention: {troubled}"]
  printed = printout.text(found, only_attention)
  expect printed.lines().map(line => line.words().list().join(" ")) == expected
}

fn Board.in_words(self) -> Text {
  "term {counted(@years, "year")}, exit notice {counted(@notice_days, "day")}, "
    + "minimum size {acreage(@minimum)}, land per house site {acreage(@per_site)}, "
    + "farming report every {counted(@months, "month")}"
}

fn Model.expect_terms(self, same_day: standing.Standing) {
  var expected = "Terms on {@day}\n\nNew agreements: {@board.in_words()}\n"
  groups = @fields
    .filter(field => field.is_protected(@day))
    .group_by(field => ("{field.start}", field.agreement else panic("it's protected")))
  for (start, name) in groups.keys().sorted() {
    fields = groups[(start, name)]
    expected += "{name} (enrolled {start}, {@acres(fields.size)} protected): "
    expected += "{fields[0].board.in_words()}\n"
  }

  found = terms_list.of_history(@valid_history(), @day)
  expect printout.terms_text(found) == expected
  expect found.agreements.sum(listed => listed.protected_acres)
    == same_day.parcels.sum(parcel => parcel.protected_acres)
}

// Records every attempt, and carries on after a refusal, as the library's callers may.
fn Model.expect_refusals(self) {
  written = history.parse(@first_board.terms() + @attempts.map(attempt => attempt.entry).join("\n"))
  var county = Register.new(written.terms)
  for at, line in written.lines {
    var outcome = "accepted"
    county.record(line.entry) catch e { outcome = "{e}" }
    expect outcome.starts_with(@attempts[at].refusal else "accepted")
  }

  expect standing.of_register(county, @day) == standing.of_history(@valid_history(), @day)
  if @attempts.find_where(attempt => attempt.refusal is not none) is some(first) {
    expect standing.of_history(written, @day) fails Mistake { line, .. } and line == first + 6
  }
}

fn Model.valid_history(self) -> history.History {
  history.parse(@first_board.terms() + @lines.join("\n"))
}

fn Model.run(edit self) {
  for round in 0..10 {
    for _ in 0..15 { @step() }
    found = standing.of_history(@valid_history(), @day)
    expect found.parcels.map(parcel => parcel.name) == @owners.keys().sorted()
    for parcel in found.parcels { @expect_parcel(parcel) }
    @expect_printout(found, only_attention: round % 3 == 1)
    @expect_terms(found)
  }

  @expect_refusals()
}

test "random histories agree with the model" {
  var model = Model(random.new(each(0..40)), Board {})
  model.run()
}

test "random histories agree with the model under random terms" (seed: u32) {
  var rng = random.new(seed)
  field = one_of(edit rng, [2, 1000, 12_345, 640_000])
  board = Board.draw(edit rng, field)
  var model = Model(rng, board)
  model.run()
}
