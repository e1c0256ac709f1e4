// Helpers for tests that play with the truck and its fringe.
import ./design { Hook }

// Where a hook is across a truck in the middle of the road. This is worked out apart from the code.
// Hooks count from 0 in every test, as they do in the code, though the page calls the first "hook
// 1".
pub fn hook_x(hook: Hook) -> F64 { 36.0 * F64(hook - 11) }
