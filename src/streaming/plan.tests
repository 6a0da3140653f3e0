import ../samples { fixed_primes }

// A plan for numbers of up to this size.
pub fn fixed_plan(size: Size, may_save: Bool = false) -> Plan {
  Plan { reducer: Reducer(fixed_primes(), size), may_save }
}
