// Stet looks for a file with this name. Without it, `stet add` would leave out the claims below,
// which no other module imports, and a user couldn't check them with `stet prove deps`.
import ./multi_call_claims
