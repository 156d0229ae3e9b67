// Proves that mergers lose no return and no balance, and count none twice.
part of standings

proof fn nothing_is_counted_twice(diocese: Diocese, standing: Standing) {
  require diocese.open_parishes().has(standing.family.head) and diocese.gives(standing)
  claim diocese.counts_once(standing)

  Family { head, members } = standing.family
  parishes = diocese.books.register.parishes
  prove parishes.get(head.id) == head and head.is_open(diocese.policy.year)
  prove every id, parish in parishes {
    every year in diocese.policy.average.from..=diocese.policy.average.to {
      times_owed(members, diocese.policy.average, id, year)
        == if diocese.books.register.part_of(parish, diocese.policy.year) == head.id
            and parish.is_open(year) {
              1
            } else {
              0
            }
    }
  } by {
    is_in_one_family(diocese.books.register, parish, head, diocese.policy.year)
    prove every member in members {
      if member.id == id { member == parish }
    }
  }
}

// Together, the parishes that are assessed bring forward the balances of all that have ever opened.
pub proof fn no_balance_is_lost(diocese: Diocese, standings: [Standing]) {
  require standings.map(each => each.family.head) == diocese.open_parishes()
  require every standing in standings { diocese.gives(standing) }
  claim standings.sum(each => each.last_year.carried_forward.units)
    == diocese.books.register.parishes.values().sum(parish => diocese.balance_if_opened(parish))

  register = diocese.books.register
  year = diocese.policy.year
  all = register.parishes.values()
  prove every i, standing in standings {
    standing.last_year.carried_forward.units
      == all.sum(parish => diocese.balance_for(standing.family.head, parish))
  } by {
    prove standing.family.head == diocese.open_parishes()[i]
    family_adds_up(register, standing.family.head, year, parish => diocese.balance(parish.id).units)
  }

  prove every parish in all {
    standings.sum(standing => diocese.balance_for(standing.family.head, parish))
      == diocese.balance_if_opened(parish)
  } by {
    balance_has_one_heir(diocese, parish)
  }

  sum_by_rows_or_columns(
    standings,
    all,
    (standing, parish) => diocese.balance_for(standing.family.head, parish),
    standing => standing.last_year.carried_forward.units,
    parish => diocese.balance_if_opened(parish),
  )
}

// The parish's balance in cents, if it has opened by the year that's assessed.
spec fn Diocese.balance_if_opened(self, parish: Parish) -> Int {
  if (parish.first_year else @policy.year) <= @policy.year { @balance(parish.id).units } else { 0 }
}

// How many cents of the parish's balance belong to `head` now, which is all of them or none.
spec fn Diocese.balance_for(self, head: Parish, parish: Parish) -> Int {
  if @books.register.part_of(parish, @policy.year) == head.id {
    @balance(parish.id).units
  } else {
    0
  }
}

proof fn balance_has_one_heir(diocese: Diocese, parish: Parish) {
  require diocese.books.register.parishes.values().has(parish)
  claim diocese.open_parishes().sum(head => diocese.balance_for(head, parish))
    == diocese.balance_if_opened(parish)

  register = diocese.books.register
  year = diocese.policy.year
  heir = register.parishes.get(register.part_of(parish, year)) else parish
  only_one_has_an_id(register, heir, head => if head.is_open(year) {
    diocese.balance_for(head, parish)
  } else {
    0
  })
}
