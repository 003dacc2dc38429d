// What the page has to say about the last thing that was asked of it, until the next.

pub data Reply { text: Text, is_refusal: Bool }

pub var latest: Reply? = none

pub fn confirm(text: Str) { @latest = Reply { text, is_refusal: false } }

pub fn refuse(text: Str) { @latest = Reply { text, is_refusal: true } }

pub fn forget() { @latest = none }
