// Files like this one are in use, so it has to go on being read.
test "a known seal" {
  file = """
    \{
      "crc32": "5325e8bc",
      "state": \{"leased":5003}
    }

    """

  expect seal(`{"leased":5003}`) == file.bytes
  expect unseal(file) == `{"leased":5003}`.bytes
}
