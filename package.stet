stet 55

limits
  // The caller names the folder of logs, so it can't be listed here.
  may read anything
