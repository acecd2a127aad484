// A baby's feeds, each counted once however many parents noted it.
import ./lane { leeway }

pub type Length = Int where it > 0

// `minutes` is none unless it was written with a range or a length.
pub data Feed { at: Int, minutes: Length? = none, is_dream: Bool = false }

// How long a feed in a sleep wakes a baby, unless its own end was written.
pub table FeedWaking | label: Str              | minutes: Length? {
  quarter_hour       | "15 minutes"            | 15
  half_hour          | "30 minutes"            | 30
  three_quarters     | "45 minutes"            | 45
  whole_hour         | "60 minutes"            | 60
  not_at_all         | "Feeds don't wake them" | none
}

pub const usual_waking = FeedWaking.half_hour

// A feed that both parents noted is kept once, from the earlier start to the later written end.
// It's a dream feed if either says so.
pub fn once_each(accounts: [Feed]) -> List<Feed> {
  claim are_once_each(result, accounts)

  var kept = List<Feed>()
  sorted = accounts.sorted_by(account => account.at)
  for i, account in sorted {
    invariant are_once_each(kept, sorted[..i])

    if kept.last() is some(last) and account.at - last.at <= leeway {
      kept[kept.size - 1] = last.joined_with(account)
    } else {
      kept.push(account)
    }
  }

  kept
}

fn Feed.joined_with(self, later: Feed) -> Feed {
  is_dream = @is_dream or later.is_dream
  minutes = later.minutes else return Feed { ..self, is_dream }
  Feed { at: @at, minutes: max(later.at + minutes - @at, @minutes else 0), is_dream }
}

// The kept feeds were all noted, and are over 20 minutes apart. Each of the rest is soon after one.
pub spec fn are_once_each(kept: [Feed], accounts: [Feed]) -> Bool {
  (every feed in kept { sums_up(feed, accounts) })
    and are_apart(kept)
    and every account in accounts {
      any feed in kept { is_account_of(account, feed) }
    }
}

pub spec fn are_apart(feeds: [Feed]) -> Bool {
  every later in 0..feeds.size {
    every earlier in 0..later { feeds[later].at - feeds[earlier].at > 20 }
  }
}

spec fn is_account_of(account: Feed, feed: Feed) -> Bool { feed.at <= account.at <= feed.at + 20 }

// A feed starts with its first account, and ends with the latest end that any of them gives.
spec fn sums_up(feed: Feed, accounts: [Feed]) -> Bool {
  (any account in accounts { account.at == feed.at })
    and feed.is_dream
      == (any account in accounts { is_account_of(account, feed) and account.is_dream })
    and (feed.minutes is none or any account in accounts {
      is_account_of(account, feed) and end_of(account) == end_of(feed)
    })
    and every account in accounts {
      if is_account_of(account, feed) and end_of(account) is some(end) {
        end_of(feed) is some(latest) and end <= latest
      }
    }
}

spec fn end_of(feed: Feed) -> Int? {
  if feed.minutes is some(minutes) { some(feed.at + minutes) } else { none }
}
