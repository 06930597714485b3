// The limit on how often a member can make the changes that no quota counts, such as replacing a
// request. Each one's reply or idempotency key may be kept for a day, for retries.
import settings
import server/http { SignedIn }
import server/rate

pub data Limit { burst: Int }

// Fails with 429 if the member has no sends left.
pub fn spend(caller: SignedIn<Text>) {
  burst = settings.Given<Limit>.get().burst
  rate.enforce(rate.Rate { name: "sends", n: 100, per: 1h, burst }, caller.id)
}
