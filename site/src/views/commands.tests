import test_tabs
import ../helpers { open_network }

with test_tabs

test "with no buildings, the curve can't be dropped" {
  expect open_network(buildings: []).is_disabled("Drop to lowest")
}
