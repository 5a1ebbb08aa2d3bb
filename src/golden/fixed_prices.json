{"quotes":[{"number":1,"saved_at":"2027-01-08T08:34:08.498993Z","quote":{"terms":{"hotel":"Hotel Fixed","currency":"EUR","adult_age":18,"seasons":[{"name":"Dear","first_night":"2027-06-01","last_night":"2027-06-04"},{"name":"Cent","first_night":"2027-06-05","last_night":"2027-06-30"}],"rooms":[{"name":"Loft","available":1,"beds":8,"min_guests":1,"rates":{"Dear":{"per_person":100.00,"single_supplement":0.00},"Cent":{"per_person":0.01,"single_supplement":0.00}}}],"child_discounts":[{"name":"Fixed before half","min_age":2,"max_age":2,"fixed_price":50.00,"paying_adults":1},{"name":"Half after","min_age":2,"max_age":2,"percent_off":50,"paying_adults":1},{"name":"Half before","min_age":3,"max_age":3,"percent_off":50,"paying_adults":1},{"name":"Fixed after half","min_age":3,"max_age":3,"fixed_price":50.00,"paying_adults":1},{"name":"First forty","min_age":4,"max_age":4,"fixed_price":40.00,"paying_adults":1},{"name":"Second forty","min_age":4,"max_age":4,"fixed_price":40.00,"paying_adults":1},{"name":"At the rate","min_age":5,"max_age":5,"fixed_price":100.00,"paying_adults":1},{"name":"Above the rate","min_age":6,"max_age":6,"fixed_price":100.01,"paying_adults":1},{"name":"Sixty off","min_age":7,"max_age":7,"percent_off":60,"paying_adults":1},{"name":"Free","min_age":7,"max_age":7,"fixed_price":0.00,"paying_adults":1},{"name":"Seventy off","min_age":7,"max_age":7,"percent_off":70,"paying_adults":1}],"free_night_offers":[]},"party":{"travelers":[{"name":"Ann","age":40},{"name":"Bob","age":2},{"name":"Cy","age":3},{"name":"Di","age":4},{"name":"Ed","age":5},{"name":"Flo","age":6},{"name":"Gus","age":7}],"wishes":[]},"stay":{"arrival":"2027-06-01","departure":"2027-06-08"},"arrangements":[{"bookings":[{"room_type":0,"group":127,"bill":{"room":"Loft","guests":[{"name":"Ann","age":40},{"name":"Bob","age":2},{"name":"Cy","age":3},{"name":"Di","age":4},{"name":"Ed","age":5},{"name":"Flo","age":6},{"name":"Gus","age":7}],"charges":[{"stretch":{"season":"Dear","first_night":"2027-06-01","nights":4},"fares":[{"price":100.00},{"price":50.00,"discount":"Fixed before half"},{"price":50.00,"discount":"Half before"},{"price":40.00,"discount":"First forty"},{"price":100.00,"discount":"At the rate"},{"price":100.00},{"price":0.00,"discount":"Free"}],"supplement":0.00,"free_nights":0},{"stretch":{"season":"Cent","first_night":"2027-06-05","nights":3},"fares":[{"price":0.01},{"price":0.01,"discount":"Half after"},{"price":0.01,"discount":"Half before"},{"price":0.01},{"price":0.01},{"price":0.01},{"price":0.00,"discount":"Free"}],"supplement":0.00,"free_nights":0}]}}]}]}}],"next_number":2}