// What the routes with the largest replies may use, in place of the server's usual limits.

// The largest report needs this much.
pub const most_memory = 1 << 30

// Copying a reply out of its read is one step that can't be paused, and the longest are over 200
// MB.
pub const long_reply_cpu = 2s
