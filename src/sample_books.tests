import ./estimates { Books, Return }
import ./income { Income }
import ./money { Amount }
import ./register { Merger, Parish, ParishId, Register, Year }

// The hill parish absorbs the vale after 2023, and then joins the port in a new union after 2024.
pub fn books(filed: [(ParishId, Year, Amount)]) -> Books {
  var sample = Books {
    register: Register([
      Parish { id: "alone", name: "Alone" },
      Parish { id: "vale", name: "Vale", merger: Merger { last_year: 2023, into: "hill" } },
      Parish { id: "hill", name: "Hill", merger: Merger { last_year: 2024, into: "union" } },
      Parish { id: "port", name: "Port", merger: Merger { last_year: 2024, into: "union" } },
      Parish { id: "union", name: "Union", first_year: 2025 },
      Parish { id: "young", name: "Young", first_year: 2025 },
    ]),
  }

  for (parish, year, assessable) in filed {
    sample.returns[(parish, year)] = Return {
      entries: [],
      income: Income { subtotals: [], assessable },
    }
  }

  sample
}
