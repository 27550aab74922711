// A refusal that either the server or the page may be the one to give.
pub const list_is_out_of_date = "The votes, the holdings, the target or the round changed after this list was shown, so nothing was approved. Check the list again."
