// Which words of an address are run together.
import server/scenarios
import ../main { run_on }
import ./inputs { application, as_printed, bill, birth_certificate, passport }

fn billed_at(address: Str, lives_at: Str) -> Text {
  entries = [birth_certificate(), bill(address: address), bill(address: address, id: "U2")]
  application(entries, address: lives_at)
}

test "plain numbers in an address aren't run together" with scenarios {
  entries = [passport(), bill(address: "Flat 11, 2 High St")]
  stdout = run_on(as_printed, application(entries, address: "Flat 1, 12 High St")).stdout
  expect stdout.starts_with("NOT ENOUGH with 95 of 100 points. Not yet proved: address.\n")
  expect stdout.ends_with("  utility bill U1: 25 points; shows another address\n")
}

test "another flat's bills don't prove the address" with scenarios {
  expect run_on(as_printed, billed_at("Apt B12, 3rd St", lives_at: "Apt B1, 23rd St")).stdout
    .starts_with("NOT ENOUGH with 100 of 100 points. Not yet proved: address.\n")
}

test "her own flat's bills do, and a postcode needn't come last" with scenarios {
  (address, lives_at) = each(
    ("Apt B1 23rd Street", "Apt B1, 23rd St"),
    ("1 High St, Leeds LS14AB, UK", "1 High St, Leeds LS1 4AB, UK"),
  )
  expect run_on(as_printed, billed_at(address, lives_at)).stdout
    .starts_with("ACCEPTED with 100 of 100 points.")
}
