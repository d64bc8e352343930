import ./erlang { Waiting }
import ./readback

fn wait_of(mean_seconds: F64) -> Text {
  mean_wait(:steady(Waiting { in_time: 0, mean_seconds })) else panic("the line is steady")
}

test "a share is rounded down to a percent" {
  shares = [0, 799_999_999, 800_000_000, 999_999_999, 1_000_000_000]
  expect shares.map(share => in_time(:steady(Waiting { in_time: share, mean_seconds: 1.0 })))
    == ["0%", "79%", "80%", "99%", "100%"]
}

test wait_of {
  0.0    => "under 1 s"
  0.49   => "under 1 s"
  0.5    => "1 s"
  99.49  => "99 s"
  99.5   => "1.7 min"
  599.49 => "10.0 min"
  599.5  => "10 min"
  7199.4 => "120 min"
  7199.5 => "over 2 hours"
  1e9    => "over 2 hours"
}

test "every wait up to three hours reads back as itself" {
  for tenths in 0..108_000 {
    seconds = F64(tenths) / 10.0
    expect readback.is_wait(wait_of(seconds), seconds)
  }
}
