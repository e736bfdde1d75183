package crewsim

import (
	"fmt"
	"reflect"
	"strings"
	"unicode/utf8"
)

// checkNames refuses text that isn't UTF-8. The library can't, because json.Marshal silently turns
// every bad byte into U+FFFD, which can make two different names the same.
func checkNames(portfolio Portfolio) error {
	if path, found := findBadText(reflect.ValueOf(portfolio)); found {
		return &InputError{fmt.Sprintf("%q: must be in UTF-8", strings.TrimPrefix(path, "."))}
	}
	return nil
}

// findBadText returns the JSON path of the first string in value that isn't UTF-8.
func findBadText(value reflect.Value) (path string, found bool) {
	switch value = reflect.Indirect(value); value.Kind() {
	case reflect.String:
		return "", !utf8.ValidString(value.String())
	case reflect.Slice:
		for i := range value.Len() {
			if path, found := findBadText(value.Index(i)); found {
				return fmt.Sprintf("[%d]%s", i, path), true
			}
		}
	case reflect.Struct:
		for i := range value.NumField() {
			if path, found := findBadText(value.Field(i)); found {
				name, _, _ := strings.Cut(value.Type().Field(i).Tag.Get("json"), ",")
				return "." + name + path, true
			}
		}
	}
	return "", false
}
