test "a URL names the same provider however it's spelled" {
  expect address_of("https://Vet.example:443/pets/") == address_of("https://vet.example/pets")
  expect address_of("http://vet.example:80/") == address_of("http://vet.example")
}

test "any other difference makes another provider" {
  other = each(
    "http://vet.example/pets",
    "https://vets.example/pets",
    "https://vet.example:8443/pets",
    "https://vet.example/Pets",
    "https://vet.example/pets?branch=2",
  )
  expect address_of(other) != address_of("https://vet.example/pets")
}
