// What the server saves, and the rules that it follows. Rows are held in memory, and each change is
// synced to a log on disk before the reply is sent.
import bytes { Bytes }
import time
import server/members
import server/private_rows { Private }
import server/saved_state
import server/store
import ../share/load { Day, Load, day_count }
import ../share/week
import ../share/week { Outlook, SingleFigure, Week }
import ./roles { Role }
import ./site_rules
import ./visit { Visit }
import ./visit_rules

// A form shows the message that follows each `where`.
pub type UserName = Text
  where not it.is_blank() and it.char_count() <= 100, "Enter a name of up to 100 characters."

pub type SiteName = Text
  where not it.is_blank() and it.char_count() <= 60, "Enter a name of up to 60 characters."

pub type Address = Text where it.char_count() <= 120, "Keep the address to 120 characters."

pub data SiteDetails { name: SiteName, address: Address, week: Week }

pub SiteDetails is Bytes {
  version = 2

  fn upgrade(take old: SiteDetailsV1) -> SiteDetails {
    SiteDetails { name: old.name, address: old.address, week: Week.all_alike(old.daily_sales) }
  }
}

data SiteDetailsV1 { name: SiteName, address: Address, daily_sales: SingleFigure }

pub SiteDetailsV1 is Bytes

pub data Site {
  details: SiteDetails,
  is_retired: Bool = false,
  closed: Set<time.Date> = Set(),  // Past dates stay, since earlier food is worked out from them.
}

pub fn Site.is_shut_on(self, date: time.Date) -> Bool {
  @closed.has(date) or @details.week.on(date) == 0
}

// What a visit on this date goes by.
pub fn Site.outlook_from(self, date: time.Date) -> Outlook {
  claim every day: Day {
    date.plus_days(day) is some(later)
      and result.usual[day] == @details.week.sales[later.weekday() - 1]
      and result.is_closed[day] == @closed.has(later)
  }

  Outlook {
    usual: List.filled_by(day_count, day => @details.week.on(week.date_of(date, day))),
    is_closed: List.filled_by(day_count, day => @closed.has(week.date_of(date, day))),
  }
}

// What a driver had left over on one day.
pub data Van { date: time.Date, stock: Load }

// Why a driver is no longer wanted at a site.
pub type Reason = released | canceled

// `closes` is its visit's, and is kept here since a canceled visit is gone. An older release didn't
// save it.
pub data SavedNotice { reason: Reason, closes: Moment? }

pub SavedNotice is Bytes {
  version = 2

  fn upgrade(take old: Reason) -> SavedNotice { SavedNotice { reason: old, closes: none } }
}

pub type State {
  // By user id. Show these to others, and not email addresses.
  pub names: store.Table<Text, UserName> = store.Table(),
  pub sites: store.Table<Text, Site> = store.Table(),                 // by id
  pub visits: store.Table<(time.Date, Text), Visit> = store.Table(),  // by date and site id
  pub vans: store.Table<Text, Private<Van>> = store.Table(),          // by driver id

  // By driver id, date and site id.
  pub notices: store.Table<(Text, time.Date, Text), SavedNotice> = store.Table(),
}

pub State is store.Tables

pub const database = saved_state.Database<State>.new()

// Users sign in with an email address that they've shown is theirs. Their session is in a cookie.
pub const store_options: saved_state.Options = saved_state.Options {
  members: members.Options {
    token_transport: :cookie,
    names: :confirmed_emails,
    // This lets one admin remove another who has left.
    top_role: Role.admin.rank(),
  },
}

pub State is saved_state.Stored {
  keeps_members = true
  keeps_jobs = true
  staff_role = Role.dispatcher.rank()  // The lowest rank for an export that takes `Staff`.

  // This runs after every change, whichever mutation, job or sign-up made it. If a rule is broken,
  // nothing is saved. state.tests breaks each one on purpose.
  fn rules(before: State, after: State, edit tx: saved_state.Tx) {
    // A new table won't compile until it's listed here. Give it a rule, or write `name: _`.
    State { names, sites, visits, vans, notices } = after
    is_dispatcher = tx.role >= Role.dispatcher.rank()

    only_own_name = names.all_changes(before.names, (member_id, _, _) => member_id == tx.user_id)
    tx.guard_rule("only a dispatcher can set someone else's name", only_own_name or is_dispatcher)

    kept_sites = tx.keeps_rule(
      "only a dispatcher adds or changes a site, and nobody deletes one",
      sites.all_changes(before.sites, (_, _, site) => is_dispatcher and site is not none),
    )
    proved require kept_sites

    tx.guard_rule(
      "no two sites have the same name",
      sites.all_new_values(
        before.sites,
        site => site.details.name,
        name => { site_rules.count_named(after, name) == 1 },
      ),
    )

    kept_caps = tx.keeps_rule(
      "pledges never exceed a site's space, or what it can sell by their dates",
      visits.all_changes(before.visits, (key, was, now) => {
        visit_rules.stays_within_caps(before, key, was, now)
      }),
    )
    proved require kept_caps

    kept_estimate = tx.keeps_rule(
      "a visit's earlier food is what the estimate leaves, and nobody edits it",
      visits.all_changes(before.visits, (key, was, now) => {
        visit_rules.saves_only_the_estimate(before, key, was, now)
      }),
    )
    proved require kept_estimate

    tx.guard_rule(
      "a site's visits follow one another",
      visits.all_changes(before.visits, (key, was, _) => {
        was is not none or site_rules.visit_in_the_way(before, key.0, key.1, tx.now) is none
      }),
    )

    kept_outlook = tx.keeps_rule(
      "an open visit goes by its site's week and closed dates",
      visits.all_changes(before.visits, (key, was, now) => {
        site_rules.takes_its_sites_outlook(sites.get(key.1), key.0, was, now)
      })
        and sites.all_changes(before.sites, (id, was, now) => {
          site_rules.passes_on_new_outlook(after, id, was, now, tx.now)
        }),
    )
    proved require kept_outlook

    kept_shut = tx.keeps_rule(
      "a site has no open visit on a day that it's shut",
      visits.all_changes(before.visits, (key, was, now) => {
        site_rules.is_not_posted_while_shut(sites.get(key.1), key.0, was, now)
      })
        and sites.all_changes(before.sites, (id, was, now) => {
          site_rules.is_not_shut_while_posted(after, id, was, now, tx.now)
        }),
    )
    proved require kept_shut

    kept_past_dates = tx.keeps_rule(
      "a day that's over is never closed or reopened",
      sites.all_changes(before.sites, (id, was, now) => {
        site_rules.leaves_past_dates_alone(before, id, was, now, tx.now)
      }),
    )
    proved require kept_past_dates

    kept_retired = tx.keeps_rule(
      "a retired site has no open visit",
      visits.all_changes(before.visits, (key, was, now) => {
        site_rules.is_not_posted_while_retired(sites.get(key.1), was, now)
      })
        and sites.all_changes(before.sites, (id, was, now) => {
          site_rules.is_not_retired_while_posted(after, id, was, now, tx.now)
        }),
    )
    proved require kept_retired

    kept_one_key = tx.keeps_rule(
      "a visit has at most one key holder",
      visits.all_changes(before.visits, (_, was, now) => {
        visit_rules.gains_no_second_key_holder(was, now)
      }),
    )
    proved require kept_one_key

    kept_fillers = tx.keeps_rule(
      "a filler brings at least one crate",
      visits.all_changes(before.visits, (_, was, now) => {
        visit_rules.gains_no_empty_filler(was, now)
      }),
    )
    proved require kept_fillers

    kept_last_call = tx.keeps_rule(
      "from the last call, no more crates that expire that day are pledged",
      visits.all_changes(before.visits, (_, was, now) => {
        visit_rules.heeds_the_last_call(was, now, tx.now)
      }),
    )
    proved require kept_last_call

    kept_lateness = tx.keeps_rule(
      "from the last call, no crate becomes on time",
      visits.all_changes(before.visits, (_, was, now) => {
        visit_rules.gains_no_on_time_crates(was, now, tx.now)
      }),
    )
    proved require kept_lateness

    kept_own_entries = tx.keeps_rule(
      "only its driver writes an entry, and only they or a dispatcher can remove it",
      visits.all_changes(before.visits, (_, was, now) => {
        visit_rules.writes_no_entry_but(tx.user_id, was, now)
          and (is_dispatcher or visit_rules.removes_no_entry_but(tx.user_id, was, now))
      }),
    )
    proved require kept_own_entries

    kept_terms = tx.keeps_rule(
      "only a dispatcher posts, resizes or cancels a visit",
      visits.all_changes(before.visits, (_, was, now) => {
        is_dispatcher or visit_rules.keeps_its_terms(was, now)
      }),
    )
    proved require kept_terms

    kept_mark = tx.keeps_rule(
      "only a dispatcher says whether earlier food has sold out",
      visits.all_changes(before.visits, (_, was, now) => {
        is_dispatcher or visit_rules.keeps_its_sold_out_mark(was, now)
      }),
    )
    proved require kept_mark

    kept_history = tx.keeps_rule(
      "a visit is only posted, changed or canceled during its own day, whose hours never move",
      visits.all_changes(before.visits, (key, was, now) => {
        visit_rules.keeps_to_its_day(key.0, was, now, tx.now)
      }),
    )
    proved require kept_history

    kept_vans = tx.keeps_rule(
      "only its driver changes what's in a van",
      vans.all_changes(
        before.vans,
        (id, _, van) => id == tx.user_id and (van?.owner else id) == id,
      ),
    )
    proved require kept_vans

    kept_notices = tx.keeps_rule(
      "only a dispatcher leaves a notice, and only its driver removes it",
      notices.all_changes(before.notices, (key, _, notice) => {
        if notice is none { key.0 == tx.user_id } else { is_dispatcher }
      }),
    )
    proved require kept_notices

    kept_told = tx.keeps_rule(
      "a driver whose entry someone else removes gets a notice, for the rest of the visit's day",
      visits.all_changes(before.visits, (key, was, now) => {
        visit_rules.removes_no_entry_but(tx.user_id, was, now)
          or visit_rules.removes_only_those(was, now, id => {
            id == tx.user_id or notices.get((id, key.0, key.1))?.closes == was?.hours.closes
          })
      }),
    )
    proved require kept_told
  }
}
