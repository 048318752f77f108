package main

import "shop/promotions"

type product struct {
	price promotions.Cents
	tags  []string
}

var catalog = map[string]product{
	"sencha":   {850, []string{"tea"}},
	"assam":    {700, []string{"tea"}},
	"mug":      {1200, []string{"ware"}},
	"teapot":   {3400, []string{"ware"}},
	"giftcard": {2500, nil},
}

var (
	goods   = promotions.Selector{Everything: true, ExceptSKUs: []string{"giftcard"}}
	teas    = promotions.Selector{Tags: []string{"tea"}}
	mugs    = promotions.Selector{SKUs: []string{"mug"}}
	teapots = promotions.Selector{SKUs: []string{"teapot"}}
)

var offers = []promotions.Offer{
	{
		ID: "3 teas for 2", Priority: 2,
		Target: promotions.Bundle{Slots: []promotions.Slot{{Items: teas, Count: 3}}, Cheapest: 1},
		Reward: promotions.PercentOff(100),
	},
	{
		ID: "Tea set for $49", Priority: 2,
		Target: promotions.Bundle{Slots: []promotions.Slot{{Items: teapots, Count: 1}, {Items: mugs, Count: 2}}},
		Reward: promotions.FixedPrice(4900),
	},
	{
		ID: "Welcome 10%", Priority: 1, Coupon: "WELCOME", FullPriceOnly: true,
		Target: goods, Reward: promotions.PercentOff(10),
	},
	{
		ID: "$5 off $50", Group: "spend", Threshold: &promotions.Threshold{Items: goods, Amount: 5000},
		Target: goods, Reward: promotions.AmountOff(500),
	},
	{
		ID: "$15 off $100", Group: "spend", Threshold: &promotions.Threshold{Items: goods, Amount: 10000},
		Target: goods, Reward: promotions.AmountOff(1500),
	},
}
