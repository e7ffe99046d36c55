fn read_package(fields: Str) -> SentReport {
  machine = "\{\"name\": \"web\", \"packages\": [\{{fields}}]}"
  json.decode_strict<SentReport>(
    "\{\"scanned_at\": \"2027-03-01T02:00:00Z\", \"machines\": [{machine}]}"
  )
}

test "a package has to say what problems it has" {
  curl = `"name": "curl", "version": "8.0"`
  expect read_package(curl + `, "problems": []`) succeeds
  expect read_package(curl) fails json.Error { .. }
  expect read_package(curl + `, "problems": null`) fails json.Error { .. }
}
