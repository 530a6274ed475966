still queued