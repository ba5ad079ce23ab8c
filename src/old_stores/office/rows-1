ЃЇ™bdБvkБШуGBangulaБШуGAfridevБvkщOdБvkБШуDDoloБШуGAfridevБvkкO