module crewsim

go 1.23
