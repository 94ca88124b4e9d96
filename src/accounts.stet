// Decides which calls are added together. This is the only place where calls are merged.
import ./routines { Routine }

pub data Account { routine: Routine }

pub type Accounts { pub readonly list: List<Account>, numbers: Map<Account, Size> }
  claim every account, number in @numbers { number < @list.size and @list[number] == account }

  // A named routine never has two accounts that are alike.
  claim every number, account in @list {
    if account.routine is :named(_) { @numbers.get(account) == number }
  }

pub fn Accounts.new() -> Accounts { Accounts { list: [], numbers: Map() } }

// Returns the account's number, and adds the account if it's new.
fn Accounts.open(edit self, account: Account) -> Size {
  claim result < @list.size and @list[result] == account
  claim @list == old @list or @list == old @list + [account]

  // An unresolved routine is always new, even if another chart has its label in the same place.
  claim if account.routine is :unresolved(_, _) { result == (old @list).size }

  if account.routine is :named(_) {
    if @numbers.get(account) is some(number) { return number }
    @numbers[account] = @list.size
  }

  @list.push(account)
  @list.size - 1
}

// `numbers` gives the account of each call.
pub data ByRoutine { accounts: Accounts, numbers: List<Size> }

pub fn by_routine(routines: [Routine]) -> ByRoutine {
  claim result.numbers.size == routines.size
  claim every call, number in result.numbers {
    number < result.accounts.list.size and result.accounts.list[number].routine == routines[call]
  }

  // Two calls share an account just when they're known to be the same routine.
  claim every j in 0..routines.size {
    every i in 0..j {
      (result.numbers[i] == result.numbers[j])
        == (routines[i] is :named(_) and routines[i] == routines[j])
    }
  }

  var accounts = Accounts(), numbers = List<Size>()
  for routine in routines { numbers.push(accounts.open(Account { routine })) }
  ByRoutine { accounts, numbers }
}
