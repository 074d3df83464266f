# Test expectations by configuration

An HTTP service that condenses an engine's test results into short rules about where each test fails.
